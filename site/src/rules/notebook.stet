// All that the page keeps between visits.
import json { Json }
import ./houses { House }
import ./network { Link, Outages, Relay, is_working_path }
import ./survey { Survey }

// A storm has left the castle and the farmhouse running, but able to reach only each other.
const after_the_storm = Outages { relays: [:mill], links: [:hermitage_castle] }

pub data Notebook {
  survey: Survey = Survey(House.pujol.roof()),
  outages: Outages = after_the_storm,
  is_placed: Bool = false,
}

pub Notebook is Json

// A switch that isn't as it is on a fresh page, and how she has set it.
pub type Flip = relay(Relay, is_on: Bool) | link(Link, is_on: Bool)

// The changes that she has tried, relays before links.
pub fn Notebook.flips(self) -> List<Flip> {
  spec today = Notebook {}.outages
  claim every relay: Relay, is_on: Bool {
    result.has(:relay(relay, is_on))
      == (@outages.relays.has(relay) != is_on and today.relays.has(relay) == is_on)
  }

  claim every link: Link, is_on: Bool {
    result.has(:link(link, is_on))
      == (@outages.links.has(link) != is_on and today.links.has(link) == is_on)
  }

  // If there's nothing to tell her, any path that she's offered works today.
  claim if result.is_empty() {
    every path: List<Relay>, from: Relay {
      is_working_path(path, from, @outages) == is_working_path(path, from, today)
    }
  }

  relays = Relay.all.filter(it => @outages.relays.has(it) != after_the_storm.relays.has(it))
  links = Link.all.filter(it => @outages.links.has(it) != after_the_storm.links.has(it))
  relays.map(it => Flip.relay(it, not @outages.relays.has(it)))
    + links.map(it => Flip.link(it, not @outages.links.has(it)))
}
