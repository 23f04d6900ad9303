// One question at a time about what stands toward a relay.
import icons { Icon }
import ../rules/aim
import ../rules/obstacle { Kind }
import ../rules/prospect { Prospect }
import ../rules/survey { Question }
import ../visit
import ../words
import ./double_press { is_first_click }
import ./obstacle_list { AddButton, ObstacleList }
import ./suggestion_list { SuggestionList }

table advice_on(kind: Kind) -> Str {
  :trees    => "Leaves soak up the signal. Count any tree near the line, and allow for its growth."
  :ridge    => "The plan’s smooth hills are counted already. Add any crag or bank that rises above them."
  :building => "Count barns, silos and the house next door, up to the top of the chimney."
}

pub view Questions(prospect: Prospect, kind: Kind) {
  relay = prospect.relay
  bearing = visit.bearing_to(relay)
  likely = visit.suggestions.filter(it => it.obstacle.kind == kind)
  has_some = visit.survey.obstacles_toward(relay).any(it => it.kind == kind)

  <ol class="progress" aria-label="Questions">
    for other in Kind.all {
      <li
        class.done={Int(other) < Int(kind)}
        aria-current={if other == kind { "step" } else { "false" }}
      >
        {other.plural}
      </li>
    }
  </ol>
  <h2 id="step" tabindex="-1">"Any {kind.plural} toward {relay.label}?"</h2>
  <p id="look">
    "Face {aim.nearest_wind(bearing).direction}, at {bearing}°. "
    {words.whereabouts(prospect)}
  </p>
  <p class="muted">{advice_on(kind)}</p>
  <ObstacleList prospect={prospect}/>
  <SuggestionList title="Can you see this from your roof?" found={likely}/>
  <div class="row">
    if Int(kind) > 0 {
      <button
        class="ghost"
        on.click={visit.reopen(Question { toward: relay, kind: Kind.all[Int(kind) - 1] })}
      >
        <Icon name={icons.arrow_left}/>
        "Back"
      </button>
    }
    <AddButton kind={kind}/>
    <button
      class="end"
      class.primary={likely.is_empty()}
      on.click={if is_first_click(event) { visit.finish(Question { toward: relay, kind }) }}
    >
      if has_some { "No more {kind.plural}" } else { "No {kind.plural}" }
    </button>
  </div>
}
