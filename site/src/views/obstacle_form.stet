// The form for one obstacle. The side view follows it while it's being filled in.
import browser
import widgets/range_slider { Range }
import ../rules/draft { Draft, Thumb, in_order, with_thumb }
import ../rules/obstacle { Obstacle, max_height }
import ../visit
import ../words
import ./meters_field { Entry, MetersField, sender }

// The slider covers the usual heights, and grows if a taller one is typed.
const usual_max_height = 40
const low_thumb = "Minimum"

pub view ObstacleForm(draft: Draft) {
  var distance = Entry.of(draft.start.distance)
  var edge = Entry.of(if draft.opens_with_both_edges { draft.start.far_edge() } else { none })
  var first = Entry.of(draft.start.shortest)
  var second = Entry.of(draft.start.tallest)

  live farthest = draft.farthest()

  // Only an empty field makes a point, and not a mistake in it.
  live other_edge = if @edge.is_empty { @distance.meters() } else { @edge.meters() }
  live reading = draft.read(@distance.meters(), @other_edge, @first.meters(), @second.meters())
  live stated: Obstacle? = if @reading is :accepted(it) { it } else { none }

  task preview {
    restart on @stated

    visit.revise_draft(@stated)
  }

  <form
    class="stack"
    on.submit={if @stated is some(it) { visit.save_draft(it) }}
    on.keydown.escape={visit.close_draft()}
  >
    <h2 id="step" tabindex="-1">"{draft.start.kind.label} toward {draft.toward.label}"</h2>
    <DistanceFields distance={edit @distance} edge={edit @edge} farthest={@farthest}/>
    <HeightFields first={edit @first} second={edit @second}/>
    <p
      id="effect"
      class="alert"
      class.danger={@stated is none or not visit.pictured.is_offered()}
      role="status"
    >
      match @reading {
        :bad_distance => "Give a distance from 1 to {words.distance(@farthest)}, which is just short of the relay."
        :bad_other_edge => "Give the other edge in whole meters, from 1 to {words.distance(@farthest)}, or leave it empty."
        :bad_heights => "Give both heights in whole meters, from 1 to {max_height}. If in doubt, round up."
        :accepted(_) => "{words.caption(visit.pictured)}."
      }
    </p>
    <div class="row">
      <button type="button" class="ghost" on.click={visit.close_draft()}>"Cancel"</button>
      <button class="primary end" disabled={@stated is none}>"Save"</button>
    </div>
  </form>
}

// Typing or sliding one never changes the other, so either may hold the nearer edge.
view DistanceFields(edit distance: Entry, edit edge: Entry, farthest: Int) {
  <fieldset>
    <legend>"How far from your roof?"</legend>
    <div class="edges">
      <label for="distance">"Distance"</label>
      <div class="entry">
        <MetersField id="distance" max={farthest} entry={edit @distance}/>
        "m"
      </div>
      <label for="other-edge">"Other edge"</label>
      <div class="entry">
        <MetersField id="other-edge" max={farthest} entry={edit @edge}/>
        "m"
      </div>
    </div>
    <input
      type="range"
      aria-label="Distance along the line"
      min="1"
      max={farthest}
      value={@distance.meters() else 1}
      on.input={@distance = Entry.of(value)}
      on.change={@distance = Entry.of(value)}
    />
    <input
      type="range"
      aria-label="Other edge along the line"
      min="1"
      max={farthest}
      value={@edge.meters() else @distance.meters() else 1}
      on.input={@edge = Entry.of(value)}
      on.change={@edge = Entry.of(value)}
    />
    <small class="muted">
      "For a wood, a long ridge or a street, give both edges. For one thing, a distance will do."
    </small>
  </fieldset>
}

// Typing or sliding one never changes the other, so either field may hold the taller figure.
view HeightFields(edit first: Entry, edit second: Entry) {
  var slid = Range { low: @first.meters() else 1, high: @second.meters() else max_height }
  var slider_max = max(usual_max_height, @slid.high)
  live heights = in_order(@first.meters(), @second.meters())

  fn place_thumbs() {
    if @heights is some((low, high)) { @slid = Range { low, high } }
  }

  // It's at each key, since a finger can reach a thumb without leaving the field.
  fn follow_typing() {
    place_thumbs()
    @slider_max = max(usual_max_height, @slid.high)
  }

  // This reads the thumb itself, since the widget doesn't hear a tap's `change`.
  fn slide(moved: HTMLInputElement) {
    thumb = if moved.get_attribute("aria-label") == low_thumb { Thumb.low } else { Thumb.high }
    meters = moved.value.to_int() else panic("a thumb stands at a whole meter")
    (one, other) = with_thumb(@first.meters(), @second.meters(), thumb, meters)
    (@first, @second) = (Entry.of(one), Entry.of(other))
    place_thumbs()
  }

  <fieldset>
    <legend>"How tall, from the ground there?"</legend>
    <div class="entry">
      "Between"
      <MetersField
        aria-label="One estimate"
        max={max_height}
        entry={edit @first}
        on.typed={follow_typing()}
      />
      "and"
      <MetersField
        aria-label="Other estimate"
        max={max_height}
        entry={edit @second}
        on.typed={follow_typing()}
      />
      "m"
    </div>
    <fieldset role="presentation" disabled={@heights is none}>
      <range_slider.Slider
        aria-label="Height"
        min={1}
        max={@slider_max}
        low_label={low_thumb}
        value={edit @slid}
        on.input={slide(sender(event.handle))}
        on.change={slide(sender(event.handle))}
      />
    </fieldset>
    <small class="muted">"A wide guess is fine. The mast is sized for the taller figure."</small>
  </fieldset>
}
