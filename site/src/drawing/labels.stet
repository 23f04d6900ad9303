// Where the obstacles' height labels go in the side view.
import ../rules/mast { Line }
import ../rules/obstacle { Obstacle }
import ../words
import ./profile { Scale, axis, marks_width }

// The room that's allowed for the 11px type, which is enough for a wide font.
const letter_width = 8.0
const row_height = 15.0

// How far the house is drawn to either side of the mast.
const house_reach = 15.0

// `x` is its middle, and `y` is the line that it's written on.
pub data Label { text: Text, x: F64, y: F64 }

// Each obstacle's label is centered under its lowest foot, or as much lower as it takes to clear
// the others. Those that call for the most sections choose first, and one that finds no room above
// the axis has none.
pub fn place_labels(scale: Scale, line: Line, obstacles: [Obstacle]) -> Map<Obstacle, Label> {
  var placed = Map<Obstacle, Label>()
  for it in obstacles.sorted_by(it => -line.sections_for(it)) {
    var label = under_foot(scale, line, it)
    for other in placed.values().sorted_by(other => other.y) {
      if label.overlaps(other) { label.y = other.y + row_height }
    }

    if label.y < axis { placed[it] = label }
  }

  placed
}

// Beside the house, it keeps right of the altitude marks, and below the house and its name.
fn under_foot(scale: Scale, line: Line, it: Obstacle) -> Label {
  text = words.height_label(it)
  x = max(scale.x(it.middle()), marks_width + half_width(text))
  is_at_house = x - half_width(text) < scale.x(0) + house_reach
  foot = line.ground[it.distance..=it.far_edge()].min() else panic("an obstacle stands somewhere")
  Label { text, x, y: scale.y(if is_at_house { min(foot, line.ground[0]) } else { foot }) + 13.0 }
}

fn Label.overlaps(self, other: Label) -> Bool {
  (@x - other.x).abs() < half_width(@text) + half_width(other.text)
    and (@y - other.y).abs() < row_height
}

fn half_width(text: Str) -> F64 { F64(text.char_count()) * letter_width / 2.0 }
