// A link that works: the mast to put up, and where to aim.
import icons { Icon }
import ../rules/aim
import ../rules/doubt { worth_measuring }
import ../rules/mast { section_length }
import ../rules/obstacle { Kind }
import ../rules/prospect { Prospect }
import ../visit
import ../words
import ./instruments { Compass, MastPicture }
import ./obstacle_list { AddButton, ObstacleList }

pub view Recommendation(prospect: Prospect) {
  <h2 tabindex="-1" key={prospect.relay} autofocus>"Yes! Join through {prospect.relay.label}"</h2>
  <Fitting prospect={prospect}/>
  <p id="path">
    <span class="muted">"Your way to the internet: "</span>
    "your roof → {prospect.path.map(it => "{it.label}").join(" → ")}, the gateway"
  </p>
  <Answers prospect={prospect}/>
  <button class="primary screen-only" on.click={Window.print()}>
    <Icon name={icons.printer}/>
    "Print this for the roof"
  </button>
}

view Fitting(prospect: Prospect) {
  bearing = aim.bearing(visit.survey.roof.spot, prospect.relay.spot())
  wind = aim.nearest_wind(bearing)
  tilt = aim.tilt(prospect.line, prospect.sections)

  <div class="fitting">
    <div id="mast">
      <MastPicture sections={prospect.sections} tilt={tilt}/>
      if prospect.sections == 0 {
        <strong>"No mast"</strong>
        <span>"A bracket at roof height"</span>
      } else {
        <strong>"{words.meters(prospect.sections * section_length)} mast"</strong>
        <span>"{prospect.sections.with_noun("section")} of {words.meters(section_length)}"</span>
      }
      <span>
        "Dish {words.meters(prospect.line.antenna(prospect.sections) - prospect.line.ground[0])} above ground"
      </span>
    </div>
    <div id="aim">
      <Compass bearing={bearing}/>
      <strong>"Aim at {bearing}°"</strong>
      <span>"{wind.label}, to the {wind.direction}"</span>
      <span>{words.tilt(tilt)}</span>
    </div>
  </div>
}

// What she said about this line, which she can still add to or change.
pub view Answers(prospect: Prospect) {
  <ObstacleList prospect={prospect}/>
  if worth_measuring(prospect.line, visit.survey.obstacles_toward(prospect.relay)) is some(doubt) {
    <p id="doubt" class="alert">
      "Worth measuring: if the top of the {words.obstacle_name(doubt.obstacle).lower_ascii()} "
      "is only {doubt.obstacle.shortest} m up, you would need {words.mast(doubt.sections)}."
    </p>
  }

  <div class="row screen-only">
    for kind in Kind.all { <AddButton kind={kind} class="small"/> }
  </div>
}
