// A browser moves a slider as soon as a finger lands on it, before it knows if she's scrolling. So
// the page hears nothing from that slider until she drags it sideways or lifts her finger. A tap
// then comes as a `change` with no `input`, so each slider has to heed both.
import browser
import ./double_press

// In pixels. Less than this may be a wobble.
const least_drag = 10.0

// What a finger may still turn out to be.
type Intent = tap_or_drag | drag_only | neither

// A finger that has landed at `x` and `y`, on a slider that stood at `value`.
data Hold { finger: Int, slider: HTMLInputElement, value: Text, x: F64, y: F64, intent: Intent }

fn Hold.refuse(edit self) {
  @intent = :neither
  @slider.value = @value
}

var holds: List<Hold> = []

// Covers every slider inside `page`.
pub fn guard(page: HTMLElement) {
  page.on_touchstart(event => land(event), capture: true, passive: false)
  page.on_touchmove(event => move(event), capture: true, passive: true)
  page.on_touchend(event => lift(event), capture: true, passive: true)
  page.on_touchcancel(event => lift(event), capture: true, passive: true)
  page.on_input(event => hold_back(event), capture: true)

  // The browser sends this when it takes a finger over, to scroll or zoom.
  page.on_pointercancel(_ => for edit it in @holds { it.refuse() }, capture: true)
}

fn land(event: TouchEvent) {
  // Dropping a press doesn't stop its touch from moving a slider. double_press has judged this one
  // already, at its `pointerdown`, whichever guard was set up first.
  intent: Intent = if double_press.is_dropped {
    :neither
  } else if event.cancelable {
    :tap_or_drag
  } else {
    :drag_only  // A touch can't be canceled if it stops a page that's still gliding.
  }

  for touch in event.changed_touches {
    slider = touch.target.as<HTMLInputElement>() else continue
    if slider.type != "range" { continue }
    (x, y) = (touch.client_x, touch.client_y)
    @holds.push(Hold { finger: touch.identifier, slider, value: slider.value, x, y, intent })
  }
}

// A slant between the two is left to the browser, which has its own idea of what's a scroll.
fn move(event: TouchEvent) {
  for touch in event.changed_touches {
    i = @holds.find_where(it => it.finger == touch.identifier and it.intent != :neither)
      else continue
    (across, down) = ((touch.client_x - @holds[i].x).abs(), (touch.client_y - @holds[i].y).abs())
    if max(across, down) < least_drag { continue }
    if down > across { @holds[i].refuse() } else if across > 2.0 * down { @holds.remove(i) }
  }
}

fn lift(event: TouchEvent) {
  for touch in event.changed_touches { @holds.retain(it => it.finger != touch.identifier) }
}

fn hold_back(event: Event) {
  hold = @holds.first_where(it => event.target == it.slider) else return
  event.stop_propagation()
  if hold.intent != :tap_or_drag { hold.slider.value = hold.value }
}
