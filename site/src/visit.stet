// The page's state: the survey, the network's outages, and the advice that follows from them.
import ./rules/advice { advise }
import ./rules/houses { House }
import ./rules/network { Outages }
import ./rules/plan { Spot }
import ./rules/roof { Roof }
import ./rules/survey { Question, Survey }

// A storm has left the castle and the farmhouse running, but able to reach only each other.
const after_the_storm = Outages { relays: [:mill], links: [:hermitage_castle] }

data Notebook {
  survey: Survey = Survey(House.pujol.roof()),
  outages: Outages = after_the_storm,
  is_placed: Bool = false,
}

var notebook = Notebook {}

// Where the roof is while it's being dragged. Nothing is lost until it's let go.
var trial: Roof? = none

pub live survey = if @trial is some(to) { moved(@notebook.survey, to) } else { @notebook.survey }
pub live is_placed = @notebook.is_placed
pub live outages = @notebook.outages
pub live advice = advise(@survey, @outages)

// The relay that the drawings are about. If none will do, it's the nearest that's online.
pub live shown = match @advice.step {
  :ask(it) | :recommend(it) => it
  :give_up => @advice.prospects.first_where(it => not it.path.is_empty()) else @advice.prospects[0]
}

fn moved(take before: Survey, to: Roof) -> Survey {
  before.move_roof(to.spot)
  before.set_roof_height(to.height)
  before
}

pub fn set_roof(to: Roof) {
  @trial = none
  @notebook.survey = moved(@notebook.survey, to)
}

// The roof stays where it was once the questions have begun, or if the spot is a relay's own.
pub fn try_spot(spot: Spot) {
  if not @is_placed and roof.is_free(spot) { try_roof(Roof { spot, height: @survey.roof.height }) }
}

pub fn try_roof(to: Roof) { @trial = to }

pub fn keep_trial() {
  if @trial is some(to) { set_roof(to) }
}

pub fn drop_trial() { @trial = none }

pub fn set_placed(is_done: Bool) {
  keep_trial()
  @notebook.is_placed = is_done
}

pub fn finish(question: Question) { @notebook.survey.finish(question) }

pub fn reopen(question: Question) { @notebook.survey.reopen(question) }
