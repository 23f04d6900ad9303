// The panel that leads the villager from her roof to a recommendation.
import icons { Icon }
import ../form/form { ObstacleForm }
import ../visit
import ../words
import ./placing { Placing }
import ./questions { Questions }
import ./recommendation { Recommendation }
import ./ruled_out { NoLink, PassedOver, RuledOut }

pub view Guide() {
  if not visit.is_placed {
    <Placing/>
    return
  }

  if form.draft is not none {
    <ObstacleForm outcome={visit.pictured} on.save={visit.save_form()}/>
    return
  }

  <TopRow/>
  match visit.shown.status {
    :open(kind) => {
      if visit.is_following_advice { <PassedOver/> }
      <Questions prospect={visit.shown} kind={kind}/>
    }
    :works => {
      <Recommendation prospect={visit.shown}/>
      if visit.is_following_advice { <PassedOver/> }
    }
    else => if visit.is_following_advice { <NoLink/> } else { <RuledOut prospect={visit.shown}/> }
  }
}

view TopRow() {
  <div class="row your-roof">
    if visit.is_following_advice {
      <Icon name={icons.house}/>
      <span>"Your roof, {words.from_centimeters(visit.survey.roof.height)} high"</span>
    } else {
      <button class="small" on.click={visit.follow_advice()}>
        <Icon name={icons.arrow_left}/>
        "Back to {visit.advice.relay()?.label else "the summary"}"
      </button>
    }
    <button class="ghost small end" on.click={visit.set_placed(false)}>"Change roof"</button>
  </div>
}
