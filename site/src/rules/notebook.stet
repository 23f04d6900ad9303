// All that the page keeps between visits.
import json { Json }
import ./houses { House }
import ./network { Outages }
import ./survey { Survey }

// A storm has left the castle and the farmhouse running, but able to reach only each other.
const after_the_storm = Outages { relays: [:mill], links: [:hermitage_castle] }

pub data Notebook {
  survey: Survey = Survey(House.pujol.roof()),
  outages: Outages = after_the_storm,
  is_placed: Bool = false,
}

pub Notebook is Json
