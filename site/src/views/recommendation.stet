// A link that works: the mast to put up, and where to aim.
import icons { Icon }
import ../rules/aim
import ../rules/mast { section_length }
import ../rules/prospect { Prospect }
import ../rules/suggesting { suggestions_toward }
import ../visit
import ../words
import ./answers { Answers }
import ./instruments { Compass, MastPicture }
import ./suggestion_list { StandbySuggestions, SuggestionList }
import ./tried_changes { TriedChanges }

pub view Recommendation(prospect: Prospect) {
  label = prospect.relay.label

  <h2 id="step" tabindex="-1">
    if visit.is_following_advice { "Yes! Join through {label}" } else { "{label} would work too" }
  </h2>
  <TriedChanges/>
  <Fitting prospect={prospect}/>
  <SuggestionList title="Check before you build. This leaves out:" found={visit.suggestions}/>
  <p id="path">
    <span class="muted">"Your way to the internet: "</span>
    "your roof → {words.path(prospect.path)}, the gateway"
  </p>
  <Standby label={label}/>
  <Answers prospect={prospect}/>
  <div class="row screen-only">
    if visit.is_following_advice and visit.advice.might_beat(prospect.sections) is some(other) {
      <button class="link" on.click={visit.open(other)}>
        "Try {other.label} for a shorter mast"
      </button>
    }
    <button class="primary end" on.click={Window.print()}>
      <Icon name={icons.printer}/>"Print"
    </button>
  </div>
}

// What to do if the relay with this label goes down.
view Standby(label: Str) {
  match visit.standby {
    :recommend(it) => {
      bearing = visit.bearing_to(it.relay)
      <p id="standby">
        "If {label} goes down: join through {it.relay.label}, "
        "with {words.mast(it.sections)}, aiming at {bearing}°."
      </p>
      <StandbySuggestions
        relay={it.relay}
        found={suggestions_toward(it.relay, visit.survey, it.line)}
      />
    }
    else => <div class="row">
      <p id="standby">"No standby if {label} goes down."</p>
      if visit.standby is :ask(it) {
        <button class="link screen-only" on.click={visit.open(it.relay)}>
          "Try {it.relay.label} as a standby"
        </button>
      }
    </div>
  }
}

view Fitting(prospect: Prospect) {
  bearing = visit.bearing_to(prospect.relay)
  wind = aim.nearest_wind(bearing)
  tilt = aim.tilt(prospect.line, prospect.sections)

  <div class="fitting">
    <div id="mast">
      <MastPicture sections={prospect.sections} tilt={tilt}/>
      if prospect.sections == 0 {
        <strong>"No mast"</strong>
        <span>"A bracket at roof height"</span>
      } else {
        <strong>"{words.from_centimeters(prospect.sections * section_length)} mast"</strong>
        <span>
          "{prospect.sections.with_noun("section")} of {words.from_centimeters(section_length)}"
        </span>
      }
      <span>
        "Dish {words.from_centimeters(prospect.line.antenna(prospect.sections) - prospect.line.ground[0])} above ground"
      </span>
    </div>
    <div id="aim">
      <Compass bearing={bearing}/>
      <strong>"Aim at {bearing}°"</strong>
      <span>"{wind.label}, to the {wind.direction}"</span>
      <span>{words.tilt(tilt)}</span>
    </div>
  </div>
}
