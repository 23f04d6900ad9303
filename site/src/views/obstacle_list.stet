// What she has said stands on the line to one relay, with the clearance at each.
import icons { Icon }
import ../form/form
import ../rules/obstacle { Kind, Obstacle }
import ../rules/prospect { Prospect }
import ../visit
import ../words
import ./double_press { is_first_click }

pub table icon(kind: Kind) -> icons.Drawing {
  :trees    => icons.tree_pine
  :ridge    => icons.mountain
  :building => icons.building_2
}

pub view ObstacleList(prospect: Prospect) {
  stated = visit.survey.answers
    .filter_map(answer => (answer, try answer.obstacle_toward(prospect.relay, visit.survey.roof)))
    .sorted_by(((_, it)) => it.distance)

  if stated.is_empty() { return }

  <ul class="list" id="obstacles" aria-label="Obstacles">
    for i, (answer, it) in stated key answer {
      room = prospect.line.room_over(it, prospect.buildable_sections())
      name = words.spoken_name(it)
      is_own = answer.toward == prospect.relay
      <li>
        <Icon name={icon(it.kind)} class={it.kind.name}/>
        <div>
          <span>"{words.obstacle_name(it)}, {words.how_tall(it)}"</span>
          // Only a part of it may count here, and Remove takes the whole answer.
          if not is_own {
            <div id="origin-{i}" class="origin muted">
              "Stated toward {answer.toward.label}, {words.position(answer.obstacle)}"
            </div>
            <div id="removal-{i}" class="removal muted screen-only">
              "Removing it here removes all of it there too."
            </div>
          }
          <small class.danger={room < 0}>{words.room(room)}</small>
        </div>
        // Its figures are along its own line, so that's where it's changed.
        if is_own {
          <button
            class="ghost icon small"
            aria-label="Change {name}"
            on.click={form.open_saved(visit.survey.roof, answer)}
          >
            <Icon name={icons.pencil}/>
          </button>
        }
        <button
          class="ghost icon small"
          aria-label="Remove {name}"
          aria-describedby={if is_own { none } else { "origin-{i} removal-{i}" }}
          on.click={if is_first_click(event) { visit.remove(answer) }}
        >
          <Icon name={icons.trash_2}/>
        </button>
      </li>
    }
  </ul>
}

pub view AddButton(kind: Kind, ...button) {
  <button on.click={form.open_new(visit.survey.roof, visit.shown.relay, kind)} ...>
    <Icon name={icons.plus}/>"Add {kind.one}"
  </button>
}
