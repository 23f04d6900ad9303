// The form for one obstacle, from opening to closing. What's in its four fields is in charge, and
// the message, the side view and what's saved all follow from that. The view is here with the
// state, since a field can only be tied to a var of its own file.
import ../focus
import ../rules/advice { Advice }
import ../rules/draft { Draft, with_draft }
import ../rules/network { Relay }
import ../rules/notebook { Notebook }
import ../rules/obstacle { Kind, Obstacle, max_height }
import ../rules/prospect { Prospect }
import ../rules/roof { Roof }
import ../rules/survey { Answer, Survey }
import ../words
import ./fields { EdgeFields, HeightFields }
import ./meters_field { Entry }

// What the form is about, while it's open.
pub var draft: Draft? = none

var distance = Entry.of(none)
var other_edge = Entry.of(none)
var first_height = Entry.of(none)
var second_height = Entry.of(none)

live reading = @draft?.read(
  @distance.meters(),
  // Only an empty field makes a point, and not a mistake in it.
  if @other_edge.is_empty { @distance.meters() } else { @other_edge.meters() },
  @first_height.meters(),
  @second_height.meters(),
)

// What would be saved. It's none while a figure is refused, or the form is closed.
live obstacle: Obstacle? = if @reading is :accepted(it) { it } else { none }

// The survey as it would be if she saved the form now.
pub fn applied_to(take survey: Survey) -> Survey {
  if @draft is some(it) { with_draft(survey, it, @obstacle) } else { survey }
}

// A new obstacle starts as a point, a third of the way along.
pub fn open_new(roof: Roof, toward: Relay, kind: Kind) {
  start = Obstacle { kind, distance: roof.distance_to(toward) / 3, shortest: 5, tallest: 8 }
  open(Draft { from: roof.spot, toward, kind }, start, none)
}

// A suggestion fills in both edges, even if it's a point.
pub fn open_suggested(roof: Roof, toward: Relay, suggested: Obstacle) {
  open(Draft { from: roof.spot, toward, kind: suggested.kind }, suggested, suggested.far_edge())
}

// A saved point's other edge is left empty, so that a new distance moves it.
pub fn open_saved(roof: Roof, answer: Answer) {
  saved = answer.obstacle
  about = Draft { from: roof.spot, toward: answer.toward, kind: saved.kind, replaces: saved }
  open(about, saved, if saved.depth > 0 { saved.far_edge() } else { none })
}

fn open(about: Draft, start: Obstacle, far_edge: Int?) {
  @draft = about
  (@distance, @other_edge) = (Entry.of(start.distance), Entry.of(far_edge))
  (@first_height, @second_height) = (Entry.of(start.shortest), Entry.of(start.tallest))
  focus.on_step()
}

// After an outage or another tab's change, a half-filled form stays open for as long as its roof
// stays put and its relay can be used.
pub fn keep_if_usable(notebook: Notebook, advice: Advice) {
  it = @draft else return
  is_same_roof = notebook.is_placed and notebook.survey.roof.spot == it.from
  if not (is_same_roof and advice.prospect(it.toward).can_be_surveyed()) { return drop() }

  // If the one that she's changing has gone, she's now describing a new one.
  if it.replaces is some(saved)
      and not notebook.survey.answers.has(Answer { toward: it.toward, obstacle: saved }) {
    @draft = Draft { ..it, replaces: none }
  }
}

// She has saved or canceled it.
pub fn close() {
  drop()
  focus.on_step()
}

// Something outside the form has ended it, so the focus stays where it is.
pub fn drop() { @draft = none }

// `outcome` is how the relay would stand if the form were saved.
pub view ObstacleForm(outcome: Prospect, on.save) {
  about = @draft else return
  farthest = about.farthest()

  <form
    class="stack"
    on.submit={if @obstacle is not none { on.save() }}
    on.keydown.escape={close()}
  >
    <h2 id="step" tabindex="-1">"{about.kind.label} toward {about.toward.label}"</h2>
    <EdgeFields distance={edit @distance} edge={edit @other_edge} farthest={farthest}/>
    <HeightFields first={edit @first_height} second={edit @second_height}/>
    <p
      id="effect"
      class="alert"
      class.danger={@obstacle is none or not outcome.is_offered()}
      role="status"
    >
      match @reading {
        :bad_distance => "Give a distance from 1 to {words.meters(farthest)}, which is just short of the relay."
        :bad_other_edge => "Give the other edge in whole meters, from 1 to {words.meters(farthest)}, or leave it empty."
        :bad_heights => "Give both heights in whole meters, from 1 to {max_height}. If in doubt, round up."
        :accepted(_) => "{words.caption(outcome)}."
        none => {}
      }
    </p>
    <div class="row">
      <button type="button" class="ghost" on.click={close()}>"Cancel"</button>
      <button class="primary end" disabled={@obstacle is none}>"Save"</button>
    </div>
  </form>
}
