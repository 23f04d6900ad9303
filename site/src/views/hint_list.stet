// Things that may be on the line. Picking one fills in the form, for her to check.
import icons { Icon }
import ../form/form
import ../rules/network { Relay }
import ../rules/suggestion { Hint, Source }
import ../visit
import ../words
import ./obstacle_list { icon }

pub view HintList(title: Str, found: [Hint]) {
  if found.is_empty() { return }

  <div id="hints">
    <p>{title}</p>
    for i, hint in found key i {
      <button
        aria-label="Count {name(hint)}"
        on.click={
          if event.click_count <= 1 {
            form.open_suggested(visit.survey.roof, visit.shown.relay, hint.obstacle)
          }
        }
      >
        <Icon name={icon(hint.obstacle.kind)}/>
        <span>
          <strong>{name(hint)}</strong>
          <small>{details(hint)}</small>
        </span>
        <Icon name={icons.plus}/>
      </button>
    }
  </div>
}

// The standby's own sheet may not have been printed, so its warnings go with its mast. They can't
// be picked here, since a form is about the line on show.
pub view StandbyHints(relay: Relay, found: [Hint]) {
  if found.is_empty() { return }

  <div id="standby-hints" class="alert warning">
    <p>"Check before you turn to {relay.label}. That leaves out:"</p>
    for i, hint in found key i {
      <span>
        {name(hint)}
        <small>{details(hint)}</small>
      </span>
    }
  </div>
}

fn details(hint: Hint) -> Text {
  "{origin(hint.source)}: {words.position(hint.obstacle)}, {words.how_tall(hint.obstacle)}"
}

fn name(hint: Hint) -> Text {
  match hint.source {
    :plan(landmark) | :corrected(landmark) => landmark.label
    :seen_toward(relay) => "The {hint.obstacle.kind.name} toward {relay.label}"
  }
}

table origin(source: Source) -> Str {
  :plan(_)        => "On the plan"
  :corrected(_)   => "With your heights"
  :seen_toward(_) => "From your answers"
}
