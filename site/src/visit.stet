// The page's state: the notebook, the advice that follows from it, and the relay that's on show.
// form/form.stet has the form's.
import storage
import extra/undo
import ./focus
import ./form/form
import ./rules/advice { advise }
import ./rules/aim { Bearing, bearing }
import ./rules/network { Link, Relay, gateway }
import ./rules/notebook { Notebook }
import ./rules/plan { Spot }
import ./rules/prospect { assess }
import ./rules/roof { Roof }
import ./rules/suggesting { suggestions_toward }
import ./rules/survey { Answer, Question }

live saved = storage.slot("notebook", Notebook {}, on.outside_change: follow_other_tab())
live notebook = @saved.value
var history = undo.History<Notebook>.new()

// A relay that she has chosen to look at, in place of the advised one.
var opened: Relay? = none

// Where the roof is while it's being dragged. Nothing is lost until it's let go.
var trial: Roof? = none

pub live survey = if @trial is some(to) { @notebook.survey.with_roof(to) } else { @notebook.survey }
pub live is_placed = @notebook.is_placed

// The form hides her answers, so she wouldn't see one go, and nothing would bring it back.
pub live can_undo = @history.can_undo() and form.draft is none
pub live is_fresh = @notebook == Notebook {}
pub live outages = @notebook.outages
pub live flips = @notebook.flips()
pub live is_gateway_off = @outages.relays.has(gateway)
pub live advice = advise(@survey, @outages)

// The relay that the page is about. If none will do, it's the nearest that's online.
pub live shown = if (@opened else @advice.relay()) is some(relay) {
  @advice.prospect(relay)
} else {
  @advice.prospects.first_where(it => not it.path.is_empty()) else @advice.prospects[0]
}

pub live suggestions = suggestions_toward(@shown.relay, @survey, @shown.line)
pub live standby = @advice.standby(@shown.relay, @outages)
pub live is_following_advice = @opened is none or @opened == @advice.relay()

pub fn bearing_to(relay: Relay) -> Bearing { bearing(@survey.roof.spot, relay.spot()) }

// The side view shows how things would stand if the form were saved.
live pictured_survey = form.applied_to(@survey)
pub live pictured = assess(@shown.relay, @pictured_survey, @outages)
pub live pictured_obstacles = @pictured_survey.obstacles_toward(@shown.relay)

// An open form is about the line on show, and whatever it replaces is still in the survey.
tested claim if form.draft is some(it) {
  it.from == @survey.roof.spot
    and it.toward == @shown.relay
    and if it.replaces is some(obstacle) {
      @survey.answers.has(Answer { toward: it.toward, obstacle })
    }
}

// Every change goes through here, to be saved and to become a step for Undo.
fn change(make_change: fn(edit Notebook)) -> ignorable Bool {
  var next = copy @notebook
  @history.change(edit next, make_change)
  save(next)
}

// If another tab has saved since this one last heard, she was answering an old page, which may be
// about another roof. So nothing is saved, the page catches up, and this returns false.
fn save(next: Notebook) -> ignorable Bool {
  seen = copy @notebook
  was_up_to_date = @saved.change(newest => {
    if newest != seen { return false }
    newest = copy next
    true
  })

  if not was_up_to_date { follow_other_tab() }
  was_up_to_date
}

pub fn take_back() {
  var earlier = copy @notebook
  if @history.undo(edit earlier) { save(earlier) }
  forget_unsaved()
}

pub fn start_over() {
  change(it => it = Notebook {})
  forget_unsaved()
  focus.on_step()
}

fn follow_other_tab() {
  // Undoing now would erase the other tab's work.
  @history.clear()
  catch_up()
}

// After an outage or another tab's change, the page goes back to the advice, unless a form stays
// open.
fn catch_up() {
  drop_trial()
  form.keep_if_usable(@notebook, @advice)
  @opened = form.draft?.toward
}

fn forget_unsaved() {
  form.drop()
  (@opened, @trial) = (none, none)
}

pub fn set_roof(to: Roof) {
  @trial = none
  change(it => it.survey = it.survey.with_roof(to))
}

// The roof stays where it was once the questions have begun, or if the spot is a relay's own.
pub fn try_spot(spot: Spot) {
  if not @is_placed and roof.is_free(spot) { try_roof(Roof { spot, height: @survey.roof.height }) }
}

pub fn try_roof(to: Roof) { @trial = to }

pub fn keep_trial() {
  if @trial is some(to) { set_roof(to) }
}

pub fn drop_trial() { @trial = none }

pub fn set_placed(is_done: Bool) {
  keep_trial()
  change(it => it.is_placed = is_done)
  follow_advice()
}

pub fn open(relay: Relay) {
  if relay != @shown.relay { form.drop() }
  @opened = relay
  focus.on_step()
}

pub fn follow_advice() {
  forget_unsaved()
  focus.on_step()
}

pub fn set_power(relay: Relay, is_on: Bool) {
  change(it => it.outages.set_power(relay, is_on))
  catch_up()
}

pub fn set_link(link: Link, is_working: Bool) {
  change(it => it.outages.set_link(link, is_working))
  catch_up()
}

pub fn finish(question: Question) {
  change(it => it.survey.finish(question))
  focus.on_step()
}

pub fn reopen(question: Question) {
  change(it => it.survey.reopen(question))
  focus.on_step()
}

pub fn remove(answer: Answer) {
  change(it => it.survey.remove(answer))
  focus.on_step()
}

pub fn save_form() {
  was_offered = @shown.is_offered()
  is_saved = change(it => it.survey = form.applied_to(it.survey))
  if not is_saved { return }
  form.close()

  // An obstacle that rules a relay out moves her on to the next.
  if was_offered and not @shown.is_offered() { follow_advice() }
}
