// An obstacle in the side view. It's solid up to its shortest estimate, and pale up to its tallest.
import ../drawing/labels { Label }
import ../drawing/profile { Scale }
import ../rules/mast { Line }
import ../rules/obstacle { Kind, Obstacle }

// Each outline is one unit tall, and stands on the origin.
table outline(kind: Kind) -> Str {
  :trees    => "M-1.5 0v-.25H-13L-5-.55h-4L0-1L9-.55H5L13-.25H1.5V0z"
  :ridge    => "M-20 0L-11-.6L-6-.66L0-1L7-.72L12-.62L20 0z"
  :building => "M-12 0v-.82L0-1L12-.82V0z"
}

pub view ObstacleShape(scale: Scale, line: Line, it: Obstacle, label: Label?) {
  ground = line.ground[it.distance]
  (x, foot) = (scale.x(it.distance), scale.y(ground))
  (sure, top) = (scale.y(ground + it.shortest * 100), scale.y(line.top_of(it, it.distance)))

  <g class="obstacle {it.kind.name}">
    <path
      class="maybe"
      d={outline(it.kind)}
      transform="translate({x} {foot}) scale(1 {foot - top})"
    />
    <path d={outline(it.kind)} transform="translate({x} {foot}) scale(1 {foot - sure})"/>
    <line class="top" x1={x - 7.0} x2={x + 7.0} y1={top} y2={top}/>
    if label is some(placed) { <text x={placed.x} y={placed.y}>{placed.text}</text> }
  </g>
}
