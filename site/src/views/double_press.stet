// The second half of a double tap or click does nothing to a control that the first half brought
// under the pointer. What a new control needs for that depends on its kind.
//
// - Most buttons and switches need nothing. For half a second, Stet drops a click on a control that
//   has taken another's place.
// - Nor does a slider, a field or the red house. They act as soon as they're pressed, with no click
//   to drop, so `guard` drops the press for the whole page.
// - A button needs `is_first_click` if pressing it unread would finish a question, or pick or
//   remove a row of a list. Stet lets a click through if the button has stayed and only its meaning
//   has changed, as with "No ridges", or if the clicks go on for over half a second.
import browser

// It's as long as Stet drops the click for.
const longest_gap = 500ms

// In pixels. It's how far apart the two halves may land.
const finger_reach = 40.0
const mouse_reach = 5.0

var first_half: MouseEvent? = none

// Whether the latest press is one to drop. It's set at `pointerdown`, which a browser sends before
// the same press's `touchstart` and `mousedown`, so a handler of either can rely on it.
pub var is_dropped = false

// It goes by the browser's own count of clicks in a row, which is 0 for a key.
pub fn is_first_click(click: PointerEvent) -> Bool { click.click_count <= 1 }

// Covers every control inside `page`.
pub fn guard(page: HTMLElement) {
  page.on_click(event => if not @is_dropped { remember(event) }, capture: true)
  page.on_pointerdown(event => judge(event), capture: true)
  page.on_mousedown(event => if @is_dropped { event.prevent_default() }, capture: true)
}

action remember(click: MouseEvent) {
  restart if running

  @first_half = click
  await sleep(longest_gap)
  @first_half = none
}

fn judge(press: browser.PointerEvent) {
  @is_dropped = not waits_for_click(press) and @first_half is some(it) and is_second_half(press, it)
  if @is_dropped { press.stop_propagation() }
}

fn waits_for_click(press: browser.PointerEvent) -> Bool {
  press.target_element is some(it) and it.matches("button, button *, [type=checkbox]")
}

fn is_second_half(press: browser.PointerEvent, first: MouseEvent) -> Bool {
  (x, y) = (first.client_x, first.client_y)
  reach = if press.pointer_type == "mouse" { mouse_reach } else { finger_reach }
  if (press.client_x - x).hypot(press.client_y - y) > reach { return false }

  // If what she pressed is still there, it has brought nothing in its place.
  box = (first.target_element else return false).get_bounding_client_rect()
  not (box.left <= x <= box.right and box.top <= y <= box.bottom)
}
