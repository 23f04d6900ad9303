// The link seen from the side: the ground, the obstacles, the mast and the cigar.
import ../drawing/labels { place_labels }
import ../drawing/profile { Scale, axis, marks_width, picture_height }
import ../rules/mast { Line }
import ../rules/network { Relay }
import ../rules/obstacle { Obstacle }
import ../rules/prospect { Prospect }
import ../words
import ./obstacle_shape { ObstacleShape }

// A phone gets a narrower picture, and not a smaller copy of the wide one.
var width = 800.0

task follow_window {
  loop {
    @width = if Window.size().0 < 600 { 380.0 } else { 800.0 }
    await Window.wait_for(["resize"])
  }
}

pub view SideView(prospect: Prospect, obstacles: [Obstacle]) {
  live line = prospect.line
  live antenna = @line.antenna(prospect.buildable_sections())
  live scale = Scale(@width, @line, obstacles, @antenna)
  live labels = place_labels(@scale, @line, obstacles)

  <figure>
    <svg
      id="side-view"
      viewBox="0 0 {@width} {picture_height}"
      role="img"
      aria-label="Side view toward {prospect.relay.label}"
      class.failing={not prospect.is_offered()}
    >
      <rect class="sky" width={@width} height={picture_height}/>
      <path class="ground" d={@scale.ground(@line)}/>
      <Axes scale={@scale}/>
      for i, it in obstacles key i {
        <ObstacleShape scale={@scale} line={@line} it={it} label={@labels.get(it)}/>
      }
      // Where height isn't the trouble, a cigar would only suggest that the link could work.
      if prospect.status is not (:switched_off | :cut_off | :too_far) {
        <path class="cigar" d={@scale.cigar(@line, @antenna)}/>
        <line
          class="sight-line"
          x1={@scale.x(0)}
          y1={@scale.y(@antenna)}
          x2={@scale.x(@line.length())}
          y2={@scale.y(@line.relay)}
        />
      }
      <Home scale={@scale} line={@line} antenna={@antenna}/>
      <Tower scale={@scale} line={@line} relay={prospect.relay}/>
    </svg>
    <figcaption>
      <strong id="caption">{words.caption(prospect)}</strong>
      <span class="muted">"Heights are stretched {@scale.exaggeration().to_fixed(1)}×"</span>
    </figcaption>
  </figure>
}

view Axes(scale: Scale) {
  for altitude in scale.altitude_marks() {
    y = scale.y(altitude * 100)
    <line class="rule" x1={marks_width} x2={scale.width} y1={y} y2={y}/>
    <text class="mark altitude" x="4" y={y + 4.0}>"{altitude} m"</text>
  }

  for distance in scale.distance_marks() {
    x = scale.x(distance)
    <line class="tick" x1={x} x2={x} y1={axis + 2.0} y2={axis + 8.0}/>
    <text class="mark distance" x={x} y={axis + 20.0}>{words.meters(distance)}</text>
  }
}

view Home(scale: Scale, line: Line, antenna: Int) {
  (x, ground, roof) = (scale.x(0), scale.y(line.ground[0]), scale.y(line.roof))
  eaves = roof + min(8.0, (ground - roof) / 2.0)

  <rect class="wall" x={x - 11.0} y={eaves} width="22" height={ground - eaves}/>
  <path class="tiles" d="M{x - 15.0} {eaves}L{x} {roof}L{x + 15.0} {eaves}z"/>
  <line class="mast" x1={x} x2={x} y1={roof} y2={scale.y(antenna)}/>
  <circle class="dish" cx={x} cy={scale.y(antenna)} r="4"/>
  <text class="name" x={x} y={scale.y(antenna) - 12.0}>"You"</text>
}

view Tower(scale: Scale, line: Line, relay: Relay) {
  (x, top) = (scale.x(line.length()), scale.y(line.relay))
  ground = scale.y(line.ground[line.length()])

  <path
    class="tower"
    d="M{x - 9.0} {ground}L{x} {top}L{x + 9.0} {ground}L{x - 4.5} {(top + ground) / 2.0}h9z"
  />
  <circle class="dish far" cx={x} cy={top} r="4"/>
  <text class="name far" x={x + 28.0} y={top - 12.0}>{relay.label}</text>
}
