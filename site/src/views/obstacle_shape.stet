// An obstacle in the side view. It's solid up to its shortest estimate, and pale up to its tallest.
import ../drawing/labels { Label }
import ../drawing/profile { Scale }
import ../drawing/shapes { closed_path, open_path }
import ../rules/mast { Line }
import ../rules/obstacle { Kind, Obstacle }

// Each outline is one unit tall, and stands on the origin.
table outline(kind: Kind) -> Str {
  :trees    => "M-1.5 0v-.25H-13L-5-.55h-4L0-1L9-.55H5L13-.25H1.5V0z"
  :ridge    => "M-20 0L-11-.6L-6-.66L0-1L7-.72L12-.62L20 0z"
  :building => "M-12 0v-.82L0-1L12-.82V0z"
}

// How far each outline reaches to either side.
table reach(kind: Kind) -> F64 {
  :trees    => 13.0
  :ridge    => 20.0
  :building => 12.0
}

pub view ObstacleShape(scale: Scale, line: Line, it: Obstacle, label: Label?) {
  row = scale.row(it, reach(it.kind))

  <g class="obstacle {it.kind.name}">
    if row is [meter] {
      <path
        class="maybe"
        d={outline(it.kind)}
        transform={standing(scale, line, meter, it.tallest)}
      />
    }
    for meter in row {
      <path d={outline(it.kind)} transform={standing(scale, line, meter, it.shortest)}/>
    }
    if it.depth == 0 {
      (x, top) = (scale.x(it.distance), scale.y(line.top_of(it, it.distance)))
      <line class="top" x1={x - 7.0} x2={x + 7.0} y1={top} y2={top}/>
    } else {
      // It stands at every meter, so the pale part has no gaps.
      top = scale.along(line, it, it.tallest)
      <path class="maybe band" d={closed_path(top + scale.along(line, it, 0).reversed())}/>
      <path class="top" d={open_path(top)}/>
    }
    if label is some(placed) { <text x={placed.x} y={placed.y}>{placed.text}</text> }
  </g>
}

// Puts an outline on the ground at this meter, and makes it this many meters tall.
fn standing(scale: Scale, line: Line, meter: Int, height: Int) -> Text {
  (foot, top) = (scale.y(line.ground[meter]), scale.y(line.ground[meter] + height * 100))
  "translate({scale.x(meter)} {foot}) scale(1 {foot - top})"
}
