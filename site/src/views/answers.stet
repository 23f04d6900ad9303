import ../rules/doubt { worth_measuring }
import ../rules/obstacle { Kind }
import ../rules/prospect { Prospect }
import ../visit
import ../words
import ./obstacle_list { AddButton, ObstacleList }

// What she said about this line, which she can still add to or change.
pub view Answers(prospect: Prospect) {
  <ObstacleList prospect={prospect}/>
  if worth_measuring(prospect.line, visit.survey.obstacles_toward(prospect.relay)) is some(doubt) {
    <p id="doubt" class="alert">
      "Worth measuring: if the top of the {words.obstacle_name(doubt.obstacle).lower_ascii()} "
      "is only {words.meters(doubt.obstacle.shortest)} up, you would need {words.mast(doubt.sections)}."
    </p>
  }

  <div class="row screen-only">
    for kind in Kind.all { <AddButton kind={kind} class="small"/> }
  </div>
}
