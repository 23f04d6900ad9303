// What she has said stands toward one relay, with the clearance at each.
import icons { Icon }
import ../rules/obstacle { Kind }
import ../rules/prospect { Prospect }
import ../rules/survey { Sighting }
import ../visit
import ../words

pub table icon(kind: Kind) -> icons.Drawing {
  :trees    => icons.tree_pine
  :ridge    => icons.mountain
  :building => icons.building_2
}

pub view ObstacleList(prospect: Prospect) {
  stated = visit.survey.obstacles_toward(prospect.relay).sorted_by(it => it.distance)

  if stated.is_empty() { return }

  <ul class="list" id="obstacles" aria-label="Obstacles">
    for it in stated key it {
      room = prospect.line.room_over(it, prospect.buildable_sections())
      name = "{it.kind.label} at {it.distance} m"
      <li>
        <Icon name={icon(it.kind)} class={it.kind.name}/>
        <div>
          <span>"{words.obstacle_name(it)}, {words.estimates(it)} tall"</span>
          <small class.danger={room < 0}>{words.room(room)}</small>
        </div>
        <button
          class="ghost icon small"
          aria-label="Change {name}"
          on.click={visit.describe_like(it, replaces: it)}
        >
          <Icon name={icons.pencil}/>
        </button>
        <button
          class="ghost icon small"
          aria-label="Remove {name}"
          on.click={
            if event.click_count <= 1 {
              visit.remove(Sighting { toward: prospect.relay, obstacle: it })
            }
          }
        >
          <Icon name={icons.trash_2}/>
        </button>
      </li>
    }
  </ul>
}

pub view AddButton(kind: Kind, ...button) {
  <button on.click={visit.describe(kind)} ...><Icon name={icons.plus}/>"Add {kind.one}"</button>
}
