// The form for one obstacle. The side view follows it while it's being filled in.
import browser
import widgets/range_slider { Range }
import ../rules/draft { Draft, Thumb, in_order, with_thumb }
import ../rules/obstacle { max_height }
import ../visit
import ../words

// The slider covers the usual heights, and grows if a taller one is typed.
const usual_max_height = 40
const low_thumb = "Minimum"

fn sender(event: EventHandle) -> HTMLInputElement {
  browser.event_of(event)?.target?.as<HTMLInputElement>() else panic("a field sent this")
}

// What stands in "Other edge". It's tied to a number, as the other fields are, so that Stet reads
// the keys that she typed and not just those that the browser kept. A mistake there mustn't pass for
// an empty field, which makes a point.
data EdgeEntry { meters: Int?, is_empty: Bool = false }

// If it's no number at all, the browser gives no text, and only says that it's garbled.
fn is_empty(field: HTMLInputElement) -> Bool { field.value == "" and not field.validity.bad_input }

pub view ObstacleForm(draft: Draft) {
  var distance: Int? = draft.start.distance
  var edge = if draft.opens_with_both_edges {
    EdgeEntry { meters: draft.start.far_edge() }
  } else {
    EdgeEntry { meters: none, is_empty: true }
  }

  var first: Int? = draft.start.shortest
  var second: Int? = draft.start.tallest

  live farthest = draft.farthest(visit.survey.roof)
  live other_edge = if @edge.is_empty { @distance } else { @edge.meters }
  live stated = draft.read(visit.survey.roof, @distance, @other_edge, @first, @second)

  task preview {
    restart on @stated

    visit.revise_draft(@stated)
  }

  <form
    class="stack"
    on.submit={if @stated is some(it) { visit.save_draft(it) }}
    on.keydown.escape={visit.close_draft()}
  >
    <h2 id="step" tabindex="-1">"{draft.start.kind.label} toward {draft.toward.label}"</h2>
    <DistanceFields distance={edit @distance} edge={edit @edge} farthest={@farthest}/>
    <HeightFields first={edit @first} second={edit @second}/>
    <p
      id="effect"
      class="alert"
      class.danger={@stated is none or not visit.pictured.is_offered()}
      role="status"
    >
      if draft.on_line(visit.survey.roof, @distance) is none {
        "Give a distance from 1 to {words.distance(@farthest)}, which is just short of the relay."
      } else if draft.on_line(visit.survey.roof, @other_edge) is none {
        "Give the other edge in whole meters, from 1 to {words.distance(@farthest)}, or leave it empty."
      } else if @stated is none {
        "Give both heights in whole meters, from 1 to {max_height}. If in doubt, round up."
      } else {
        "{words.caption(visit.pictured)}."
      }
    </p>
    <div class="row">
      <button type="button" class="ghost" on.click={visit.close_draft()}>"Cancel"</button>
      <button class="primary end" disabled={@stated is none}>"Save"</button>
    </div>
  </form>
}

// Typing or sliding one never changes the other, so either may hold the nearer edge.
view DistanceFields(edit distance: Int?, edit edge: EdgeEntry, farthest: Int) {
  <fieldset>
    <legend>"How far from your roof?"</legend>
    <div class="edges">
      <label for="distance">"Distance"</label>
      <div class="entry">
        <input id="distance" type="number" min="1" max={farthest} value={edit @distance}/>
        "m"
      </div>
      <label for="other-edge">"Other edge"</label>
      <div class="entry">
        <input
          id="other-edge"
          type="number"
          min="1"
          max={farthest}
          value={edit @edge.meters}
          on.input={@edge.is_empty = is_empty(sender(event.handle))}
        />
        "m"
      </div>
    </div>
    <input
      type="range"
      aria-label="Distance along the line"
      min="1"
      max={farthest}
      value={@distance else 1}
      on.input={@distance = value}
      on.change={@distance = value}
    />
    <input
      type="range"
      aria-label="Other edge along the line"
      min="1"
      max={farthest}
      value={@edge.meters else @distance else 1}
      on.input={@edge = EdgeEntry { meters: value }}
      on.change={@edge = EdgeEntry { meters: value }}
    />
    <small class="muted">
      "For a wood, a long ridge or a street, give both edges. For one thing, a distance will do."
    </small>
  </fieldset>
}

// Typing or sliding one never changes the other, so either field may hold the taller figure.
view HeightFields(edit first: Int?, edit second: Int?) {
  var slid = Range { low: @first else 1, high: @second else max_height }
  var slider_max = max(usual_max_height, @slid.high)

  fn place_thumbs() {
    if in_order(@first, @second) is some((low, high)) { @slid = Range { low, high } }
  }

  // It's at each key, since a finger can reach a thumb without leaving the field.
  fn follow_typing() {
    place_thumbs()
    @slider_max = max(usual_max_height, @slid.high)
  }

  // This reads the thumb itself, since the widget doesn't hear a tap's `change`.
  fn slide(moved: HTMLInputElement) {
    thumb = if moved.get_attribute("aria-label") == low_thumb { Thumb.low } else { Thumb.high }
    meters = moved.value.to_int() else panic("a thumb stands at a whole meter")
    (@first, @second) = with_thumb(@first, @second, thumb, meters)
    place_thumbs()
  }

  <fieldset>
    <legend>"How tall, from the ground there?"</legend>
    <div class="entry">
      "Between"
      <input
        type="number"
        aria-label="One estimate"
        min="1"
        max={max_height}
        value={edit @first}
        on.input={follow_typing()}
      />
      "and"
      <input
        type="number"
        aria-label="Other estimate"
        min="1"
        max={max_height}
        value={edit @second}
        on.input={follow_typing()}
      />
      "m"
    </div>
    <fieldset role="presentation" disabled={in_order(@first, @second) is none}>
      <range_slider.Slider
        aria-label="Height"
        min={1}
        max={@slider_max}
        low_label={low_thumb}
        value={edit @slid}
        on.input={slide(sender(event.handle))}
        on.change={slide(sender(event.handle))}
      />
    </fieldset>
    <small class="muted">"A wide guess is fine. The mast is sized for the taller figure."</small>
  </fieldset>
}
