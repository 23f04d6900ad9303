// The plan, on which the villager puts her roof.
import extra/zoomable { Zoomable }
import ../rules/plan { Course, Spot }
import ../visit
import ../words
import ./land { Land }
import ./relays_on_plan { Links, Relays }

pub view PlanView() {
  var is_dragging = false

  fn cancel_drag() {
    @is_dragging = false
    visit.drop_trial()
  }

  <Zoomable label="Plan of the valley" most={4.0}>
    <svg
      id="plan"
      role="presentation"
      class.placing={not visit.is_placed}
      viewBox="0 0 {plan.width} {plan.height}"
      on.click={
        visit.try_spot(spot_under(event))
        visit.keep_trial()
      }
      on.pointermove={if @is_dragging { visit.try_spot(spot_under(event)) }}
    >
      <Land/>
      <Links/>
      <SightLine/>
      <Relays/>
      // The click that ends a drag isn't a click on the plan.
      <g role="presentation" on.click={event.stop_propagation()}>
        <Pin
          on.pointerdown={
            // Otherwise the frame would pan as well.
            event.stop_propagation()
            @is_dragging = event.button == 0
          }
          // With this handler, Stet keeps the pointer on the house until it's let go, even off the
          // plan. The moves bubble up to the plan, which knows where they are in meters.
          on.pointermove={}
          on.pointerup={
            @is_dragging = false
            visit.keep_trial()
          }
          on.pointercancel={cancel_drag()}
          on.keydown={if event.key == "Escape" { cancel_drag() } else { nudge(event) }}
        />
      </g>
    </svg>
  </Zoomable>
}

fn spot_under(event: PointerEvent) -> Spot {
  Spot.nearest(event.x / event.width * F64(plan.width), event.y / event.height * F64(plan.height))
}

fn nudge(event: KeyEvent) {
  (east, south) = match event.key {
    "ArrowLeft" => (-1, 0)
    "ArrowRight" => (1, 0)
    "ArrowUp" => (0, -1)
    "ArrowDown" => (0, 1)
    else => return
  }

  event.prevent_default()
  event.stop_propagation()
  from = visit.survey.roof.spot
  step = if event.shift { 100 } else if event.alt { 1 } else { 10 }
  visit.try_spot(Spot.nearest(F64(from.x + east * step), F64(from.y + south * step)))
  visit.keep_trial()
}

view SightLine() {
  (from, to) = (visit.survey.roof.spot, visit.shown.relay)

  if visit.shown.path.is_empty() or visit.shown.status == :too_far { return }

  <line
    class="sight"
    class.ruled-out={not visit.pictured.is_offered()}
    x1={from.x}
    y1={from.y}
    x2={to.x}
    y2={to.y}
  />

  // The longest go first, so that none hides a shorter one.
  for i, it in visit.pictured_obstacles.sorted_by(it => -it.depth) key i {
    course = Course(from, to.spot())
    (x, y) = course.point_at(it.distance)
    if it.depth == 0 {
      <circle class="footprint" cx={x.round()} cy={y.round()} r="17"/>
    } else {
      (far_x, far_y) = course.point_at(it.far_edge())
      <path class="footprint" d="M{x.round()} {y.round()}L{far_x.round()} {far_y.round()}"/>
      <path class="inside" d="M{x.round()} {y.round()}L{far_x.round()} {far_y.round()}"/>
    }
  }
}

view Pin(...g) {
  spot = visit.survey.roof.spot
  keys = if visit.is_placed { "" } else { " {words.arrow_keys}" }

  <g
    id="pin"
    transform="translate({spot.x} {spot.y})"
    tabindex={if visit.is_placed { -1 } else { 0 }}
    role="application"
    aria-label="Your roof, {spot.x} m east and {spot.y} m south.{keys}"
    ...
  >
    <circle class="halo" r="80"/>
    <circle class="disc" r="40"/>
    <path d="M-24 0L0-23L24 0h-7v20h-11v-14h-12v14h-11v-20z"/>
  </g>
}
