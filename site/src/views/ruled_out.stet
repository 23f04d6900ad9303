// Why a relay isn't offered.
import icons { Icon }
import ../rules/mast { max_sections }
import ../rules/prospect { Prospect }
import ../visit
import ../words
import ./answers { Answers }
import ./tried_changes { TriedChanges }

fn reason(prospect: Prospect) -> Text {
  words.reason(prospect, visit.survey.obstacles_toward(prospect.relay))
}

pub view PassedOver() {
  passed = visit.advice.passed_over()

  if passed.is_empty() { return }

  <ul id="passed-over" aria-label="Relays that were passed over">
    for prospect in passed key prospect.relay {
      <li>
        <Icon name={icons.circle_x}/>
        <span><strong>"{prospect.relay.label}. "</strong>{reason(prospect)}</span>
        if prospect.status == :blocked and visit.is_placed {
          <button
            class="link"
            aria-label="Review {prospect.relay.label}"
            on.click={visit.open(prospect.relay)}
          >
            "Review"
          </button>
        }
      </li>
    }
  </ul>
}

pub view RuledOut(prospect: Prospect) {
  <h2 id="step" tabindex="-1">"{prospect.relay.label} won’t do"</h2>
  <p class="muted">{words.whereabouts(prospect)}</p>
  <p id="reason">{reason(prospect)}</p>
  if prospect.can_be_surveyed() { <Answers prospect={prospect}/> }
}

pub view NoLink() {
  <h2 id="step" tabindex="-1">"Not from this roof, for now"</h2>
  <TriedChanges/>
  <p>
    if visit.is_gateway_off {
      {words.gateway_off}
    } else {
      "No working relay can be reached, even with {words.mast(max_sections)}. "
      "A higher roof or another corner of your land might do better."
    }
  </p>
  <PassedOver/>
}
