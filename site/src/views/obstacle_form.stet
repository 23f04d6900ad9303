// The form for one obstacle. The side view follows it while it's being filled in.
import widgets/range_slider { Range }
import ../rules/obstacle { Height, Kind, Obstacle, max_height }
import ../visit { Draft }
import ../words

// The slider covers the usual heights, and grows if a taller one is typed.
const usual_max_height = 40

pub view ObstacleForm(draft: Draft) {
  var distance: Int? = draft.obstacle.distance
  var shortest: Int? = draft.obstacle.shortest
  var tallest: Int? = draft.obstacle.tallest

  live farthest = visit.survey.roof.distance_to(draft.toward) - 1
  live valid_distance = if @distance is some(it) and 1 <= it <= @farthest {
    @distance
  } else {
    none
  }

  live stated = read(draft.obstacle.kind, @valid_distance, @shortest, @tallest)

  task preview {
    restart on @stated

    if @stated is some(it) { visit.revise_draft(it) }
  }

  <form
    class="stack"
    on.submit={if @stated is some(it) { visit.save_draft(it) }}
    on.keydown.escape={visit.close_draft()}
  >
    <h2 id="step" tabindex="-1">"{draft.obstacle.kind.label} toward {draft.toward.label}"</h2>
    <DistanceFields distance={edit @distance} farthest={@farthest}/>
    <HeightFields shortest={edit @shortest} tallest={edit @tallest}/>
    <p
      id="effect"
      class="alert"
      class.danger={@stated is none or not visit.pictured.is_offered()}
      role="status"
    >
      if @valid_distance is none {
        "Give a distance from 1 to {words.distance(@farthest)}, which is just short of the relay."
      } else if @stated is none {
        "Give both heights in whole meters, from 1 to {max_height}. If in doubt, round up."
      } else {
        "{words.caption(visit.pictured)}."
      }
    </p>
    <div class="row">
      <button type="button" class="ghost" on.click={visit.close_draft()}>"Cancel"</button>
      <button class="primary end" disabled={@stated is none}>"Save"</button>
    </div>
  </form>
}

// The estimates may be the wrong way round while one of them is being typed.
fn read(kind: Kind, distance: Int?, one: Int?, other: Int?) -> Obstacle? {
  (a, b) = (try Height.of(try one), try Height.of(try other))
  Obstacle { kind, distance: try distance, shortest: min(a, b), tallest: max(a, b) }
}

view DistanceFields(edit distance: Int?, farthest: Int) {
  <fieldset>
    <legend>"How far from your roof?"</legend>
    <div class="entry">
      <input type="number" aria-label="Distance" min="1" max={farthest} value={edit @distance}/>
      "m"
    </div>
    <input
      type="range"
      aria-label="Distance along the line"
      min="1"
      max={farthest}
      value={@distance else 1}
      on.input={@distance = value}
    />
  </fieldset>
}

view HeightFields(edit shortest: Int?, edit tallest: Int?) {
  var slid = Range { low: @shortest else 1, high: @tallest else max_height }
  var slider_max = max(usual_max_height, @slid.high)

  // An estimate that's typed past the other one takes that along with it.
  fn settle(typed: Int?) {
    meters = Height.of(typed else return) else return
    (low, high) = (min(meters, @shortest else meters), max(meters, @tallest else meters))
    (@shortest, @tallest) = (low, high)
    if low < 1 or high > max_height { return }
    @slid = Range { low, high }
    @slider_max = max(usual_max_height, high)
  }

  <fieldset>
    <legend>"How tall, from the ground there?"</legend>
    <div class="entry">
      "Between"
      <input
        type="number"
        aria-label="Shortest estimate"
        min="1"
        max={max_height}
        value={edit @shortest}
        on.change={settle(@shortest)}
      />
      "and"
      <input
        type="number"
        aria-label="Tallest estimate"
        min="1"
        max={max_height}
        value={edit @tallest}
        on.change={settle(@tallest)}
      />
      "m"
    </div>
    <range_slider.Slider
      aria-label="Height"
      min={1}
      max={@slider_max}
      value={edit @slid}
      on.input={(@shortest, @tallest) = (@slid.low, @slid.high)}
    />
    <small class="muted">"A wide guess is fine. The mast is sized for the taller figure."</small>
  </fieldset>
}
