// Things that may be on the line. Picking one fills in the form, for her to check.
import icons { Icon }
import ../form/form
import ../rules/network { Relay }
import ../rules/suggestion { Source, Suggestion }
import ../visit
import ../words
import ./double_press { is_first_click }
import ./obstacle_list { icon }

pub view SuggestionList(title: Str, found: [Suggestion]) {
  if found.is_empty() { return }

  <div id="suggestions">
    <p>{title}</p>
    for i, suggestion in found key i {
      <button
        aria-label="Count {name(suggestion)}"
        on.click={
          if is_first_click(event) {
            form.open_suggested(visit.survey.roof, visit.shown.relay, suggestion.obstacle)
          }
        }
      >
        <Icon name={icon(suggestion.obstacle.kind)}/>
        <span>
          <strong>{name(suggestion)}</strong>
          <small>{details(suggestion)}</small>
        </span>
        <Icon name={icons.plus}/>
      </button>
    }
  </div>
}

// The standby's own sheet may not have been printed, so its warnings go with its mast. They can't
// be picked here, since a form is about the line on show.
pub view StandbySuggestions(relay: Relay, found: [Suggestion]) {
  if found.is_empty() { return }

  <div id="standby-suggestions" class="alert warning">
    <p>"Check before you turn to {relay.label}. That leaves out:"</p>
    for i, suggestion in found key i {
      <span>
        {name(suggestion)}
        <small>{details(suggestion)}</small>
      </span>
    }
  </div>
}

fn details(suggestion: Suggestion) -> Text {
  "{origin(suggestion.source)}: {words.position(suggestion.obstacle)}, {words.how_tall(suggestion.obstacle)}"
}

fn name(suggestion: Suggestion) -> Text {
  match suggestion.source {
    :plan(landmark) | :corrected(landmark) => landmark.label
    :stated_toward(relay) => "The {suggestion.obstacle.kind.name} toward {relay.label}"
  }
}

table origin(source: Source) -> Str {
  :plan(_)          => "On the plan"
  :corrected(_)     => "With your heights"
  :stated_toward(_) => "From your answers"
}
