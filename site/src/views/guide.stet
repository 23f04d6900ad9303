// The panel that leads the villager from her roof to a recommendation.
import icons { Icon }
import ../rules/mast { max_sections }
import ../visit
import ../words
import ./obstacle_form { ObstacleForm }
import ./placing { Placing }
import ./questions { Questions }
import ./recommendation { Recommendation }

pub view Guide() {
  if not visit.is_placed {
    <Placing/>
    return
  }

  if visit.draft is some(draft) {
    <ObstacleForm draft={draft}/>
    return
  }

  <div class="row your-roof">
    <Icon name={icons.house}/>
    <span>"Your roof, {words.meters(visit.survey.roof.height)} high"</span>
    <button class="ghost small end" on.click={visit.set_placed(false)}>"Change roof"</button>
  </div>
  match visit.shown.status {
    :open(kind) => <Questions prospect={visit.shown} kind={kind}/>
    :works => <Recommendation prospect={visit.shown}/>
    else => <NoLink/>
  }
}

view NoLink() {
  <h2 tabindex="-1" autofocus>"Not from this roof, for now"</h2>
  <p>
    "No relay that reaches the gateway can be cleared with {words.mast(max_sections)}. "
    "Try a higher roof or another corner of your land, or ask again when the network has been mended."
  </p>
}
