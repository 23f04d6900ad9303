// The form's two pairs of fields, each with its sliders.
import browser
import widgets/range_slider { Range }
import ../rules/draft { Thumb, in_order, with_thumb }
import ../rules/obstacle { max_height }
import ./meters_field { Entry, MetersField }
import ./sender { sender }

// The slider covers the usual heights, and grows if a taller one is typed.
const usual_max_height = 40
const low_thumb = "Minimum"

// Typing or sliding one never changes the other, so either may hold the nearer edge.
pub view EdgeFields(edit distance: Entry, edit edge: Entry, farthest: Int) {
  <fieldset>
    <legend>"How far from your roof?"</legend>
    <div class="edges">
      <label for="distance">"Distance"</label>
      <div class="entry">
        <MetersField id="distance" max={farthest} entry={edit @distance}/>
        "m"
      </div>
      <label for="other-edge">"Other edge"</label>
      <div class="entry">
        <MetersField id="other-edge" max={farthest} entry={edit @edge}/>
        "m"
      </div>
    </div>
    <EdgeSlider label="Distance" entry={edit @distance} farthest={farthest}/>
    <EdgeSlider
      label="Other edge"
      entry={edit @edge}
      farthest={farthest}
      resting={@distance.meters()}
    />
    <small class="muted">
      "For a wood, a long ridge or a street, give both edges. For one thing, a distance will do."
    </small>
  </fieldset>
}

// While its field has no figure, the thumb is at `resting`, or else at the roof.
view EdgeSlider(label: Str, edit entry: Entry, farthest: Int, resting: Int? = none) {
  <input
    type="range"
    aria-label="{label} along the line"
    min="1"
    max={farthest}
    value={@entry.meters() else resting else 1}
    on.input={@entry = Entry.of(value)}
    on.change={@entry = Entry.of(value)}
  />
}

// Typing or sliding one never changes the other, so either field may hold the taller figure.
pub view HeightFields(edit first: Entry, edit second: Entry) {
  var slid = Range { low: @first.meters() else 1, high: @second.meters() else max_height }
  var slider_max = max(usual_max_height, @slid.high)
  live heights = in_order(@first.meters(), @second.meters())

  fn place_thumbs() {
    if @heights is some((low, high)) { @slid = Range { low, high } }
  }

  // It's at each key, since a finger can reach a thumb without leaving the field.
  fn follow_typing() {
    place_thumbs()
    @slider_max = max(usual_max_height, @slid.high)
  }

  // This reads the thumb itself, since the widget doesn't hear a tap's `change`.
  fn slide(moved: HTMLInputElement) {
    thumb = if moved.get_attribute("aria-label") == low_thumb { Thumb.low } else { Thumb.high }
    meters = moved.value.to_int() else panic("a thumb stands at a whole meter")
    (one, other) = with_thumb(@first.meters(), @second.meters(), thumb, meters)
    (@first, @second) = (Entry.of(one), Entry.of(other))
    place_thumbs()
  }

  <fieldset>
    <legend>"How tall, from the ground there?"</legend>
    <div class="entry">
      "Between"
      <MetersField
        aria-label="One estimate"
        max={max_height}
        entry={edit @first}
        on.typed={follow_typing()}
      />
      "and"
      <MetersField
        aria-label="Other estimate"
        max={max_height}
        entry={edit @second}
        on.typed={follow_typing()}
      />
      "m"
    </div>
    <fieldset role="presentation" disabled={@heights is none}>
      <range_slider.Slider
        aria-label="Height"
        min={1}
        max={@slider_max}
        low_label={low_thumb}
        value={edit @slid}
        on.input={slide(sender(event.handle))}
        on.change={slide(sender(event.handle))}
      />
    </fieldset>
    <small class="muted">"A wide guess is fine. The mast is sized for the taller figure."</small>
  </fieldset>
}
