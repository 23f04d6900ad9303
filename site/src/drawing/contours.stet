// Traces the plan's contour lines from the terrain, by marching squares.
import ../rules/plan
import ../rules/terrain
import ./shapes { Point }

// The meters between the grid's lines.
const spacing = 25
const columns = plan.width / spacing
const rows = plan.height / spacing

// The grid reaches a little past the plan, so that no outline runs along its edge.
const altitudes: List<List<F64>> = List.filled_by(rows + 3, row => {
  List.filled_by(columns + 3, column => {
    terrain.altitude(F64((column - 1) * spacing), F64((row - 1) * spacing))
  })
})

data Corner { column: Int, row: Int }

// A side of a cell that the contour crosses. The two cells that share it give it the same name.
data Crossing { above: Corner, below: Corner }

// The outlines of all the ground that's at least this high.
pub fn outlines(level: F64) -> List<List<Point>> {
  var onward = Map<Crossing, Crossing>()
  for row in -2..=rows + 1 {
    for column in -2..=columns + 1 { cross_cell(Corner { column, row }, level, edit onward) }
  }

  var found = List<List<Point>>()
  for start in onward.keys() {
    var outline = List<Point>(), at = start
    while onward.swap_remove(at) is some(next) {
      outline.push(at.point(level))
      at = next
    }

    if not outline.is_empty() { found.push(outline) }
  }

  found
}

// Walks clockwise round a cell, and joins each side that goes up through the level to the next one
// that comes down.
fn cross_cell(top_left: Corner, level: F64, edit onward: Map<Crossing, Crossing>) {
  corners = [top_left, top_left.plus(1, 0), top_left.plus(1, 1), top_left.plus(0, 1)]
  is_above = corners.map(corner => corner.altitude() >= level)
  for side in 0..4 {
    if is_above[side] or not is_above[(side + 1) % 4] { continue }
    var last = side + 1
    while is_above[(last + 1) % 4] { last += 1 }
    up = Crossing { above: corners[(side + 1) % 4], below: corners[side] }
    onward[up] = Crossing { above: corners[last % 4], below: corners[(last + 1) % 4] }
  }
}

fn Corner.plus(self, right: Int, down: Int) -> Corner {
  Corner { column: @column + right, row: @row + down }
}

fn Corner.point(self) -> Point { Point { x: F64(@column * spacing), y: F64(@row * spacing) } }

// The land drops into the sea just off the plan, so that every outline closes.
fn Corner.altitude(self) -> F64 {
  if not (-1 <= @column <= columns + 1 and -1 <= @row <= rows + 1) { return 0.0 }
  altitudes[@row + 1][@column + 1]
}

fn Crossing.point(self, level: F64) -> Point {
  (high, low) = (@above.point(), @below.point())
  fraction = (@above.altitude() - level) / (@above.altitude() - @below.altitude())
  Point { x: high.x + (low.x - high.x) * fraction, y: high.y + (low.y - high.y) * fraction }
}

test "a contour keeps to its level wherever it's on the plan" {
  level = each(420.0, 445.0, 460.0)
  points = outlines(level)
    .flat_map(outline => outline)
    .filter(it => 0.0 <= it.x <= 3000.0 and 0.0 <= it.y <= 1600.0)
  expect points.size > 20
  expect points.all(it => terrain.altitude(it.x, it.y).is_near(level, 0.25))
}
