// The first question: where the roof is, and how high.
import ../rules/houses { House }
import ../rules/roof { Roof }
import ../visit
import ../words
import ./ruled_out { PassedOver }

pub view Placing() {
  here = visit.survey.roof

  <h2 id="step" tabindex="-1">"Where is your roof?"</h2>
  <p>
    "Click the plan, drag the red house, or tab to it. {words.arrow_keys} Or borrow one of these."
  </p>
  <div class="houses">
    for house in House.all {
      <button
        aria-label={house.label}
        aria-pressed={here.spot == house.roof().spot}
        on.click={visit.set_roof(house.roof())}
      >
        <strong>{house.label}</strong>
        <small>{house.setting}</small>
      </button>
    }
  </div>
  <label>
    <span class="row">
      "How high is it above the ground?"
      <strong class="end" id="roof-height">{words.from_centimeters(here.height)}</strong>
    </span>
    <input
      type="range"
      min="200"
      max="2500"
      step="50"
      aria-label="Roof height"
      aria-valuetext={words.from_centimeters(here.height)}
      value={here.height}
      on.input={visit.try_roof(Roof { spot: here.spot, height: value })}
      on.change={visit.set_roof(Roof { spot: here.spot, height: value })}
    />
    <small>"Measure to where the mast would stand. A story is about 3 m."</small>
  </label>
  <p id="outlook" class="alert">
    if visit.shown.is_offered() {
      "The most promising relay is {visit.shown.relay.label}, {words.meters(visit.shown.line.length())} away."
    } else if visit.is_gateway_off {
      {words.gateway_off}
    } else {
      "No relay can be reached from here."
    }
  </p>
  if visit.shown.is_offered() { <PassedOver/> }
  if visit.survey.has_begun() {
    <p class="muted">"Your answers are about this spot, so moving the roof clears them."</p>
  }
  <button class="primary" on.click={visit.set_placed(true)}>"This is my roof"</button>
}
