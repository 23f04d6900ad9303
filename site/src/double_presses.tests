// The second half of a double tap or click does nothing to a control that the first half brought.
import test_tabs { BrowserTab, css, wait }
import ./helpers {
  Screen, add, all_she_gave, bring_to_middle, click_each, form_figures, go_to, heading, open_phone,
  roof_spot, sheet, start_at, text_of, thumb_x,
}

with test_tabs

type Pointer = finger | mouse

// Presses a point of the window, and lets go `wobble` pixels to its right.
fn press(tab: BrowserTab, pointer: Pointer, x: F64, y: F64, wobble: F64 = 0.0) {
  (body, box) = (css("body"), tab.bounding_box(css("body")))
  if pointer == :finger {
    tab.finger_down(body, x - box.x, y - box.y)
    if wobble > 0.0 { tab.finger_move(body, x - box.x + wobble, y - box.y) }
    tab.finger_up()
  } else {
    tab.point_at(body, x - box.x, y - box.y)
    tab.pointer_down()
    if wobble > 0.0 { tab.point_at(body, x - box.x + wobble, y - box.y) }
    tab.pointer_up()
  }
}

test "a double tap or click on Change roof leaves the roof as it was" {
  set_time_limit(120s)
  (width, height) = each((390, 844), (375, 667), (430, 932), (768, 1024))
  tab = open_phone(width: width, height: height)
  go_to(tab, :sheet)
  bring_to_middle(tab, "Change roof", height: height)
  if each(true, false) {
    button = tab.bounding_box("Change roof")
    for _ in 0..2 {
      press(tab, :finger, button.x + button.width / 2.0, button.y + button.height / 2.0)
      wait(200ms)
    }
  } else {
    tab.double_click("Change roof")
  }

  expect heading(tab) == "Where is your roof?"
  expect roof_spot(tab) == (1680, 1360) and text_of(tab, "#roof-height") == "7 m"
  wait(1s)
  tab.click("This is my roof")
  expect sheet(tab) == "Trees at 40 m, 5–12 m tall | 6 m mast"
}

// `x` is where the button is pressed. 103 is in line with the arrows of "Distance", and 353 with
// the red house at L’Obaga.
table FirstHalf | screen: Screen | button: Str             | x: F64 {
  change_roof   | :sheet         | "Change roof"           | 300.0
  add           | :question      | "Add trees"             | 103.0
  change        | :question      | "Change Trees at 40 m"  | 295.0
  suggestion    | :question      | "Count The Pujol pines" | 235.0
  house         | :placing       | "L’Obaga"               | 353.0
}

// What lands under her finger depends on the screen and the scroll. So between the two halves, the
// page is scrolled to bring each field, slider or piece that's in line with it.
test "whatever a button brings under the pointer, the second half does nothing to it" {
  set_time_limit(120s)
  (first, pointer) = (each(FirstHalf.all), each(Pointer.all))
  tab = open_phone()
  go_to(tab, first.screen)
  bring_to_middle(tab, first.button, height: 300)
  press(tab, pointer, first.x, 150.0)
  before = all_she_gave(tab)

  (guide, controls) = (css(".guide"), css("input:not([type=checkbox]), select, #pin .halo"))
  var tried = 0
  for i, it in tab.bounding_boxes(controls) {
    if not (it.x < first.x < it.x + it.width) { continue }
    tab.hover(guide)
    box = tab.bounding_boxes(controls)[i]
    tab.scroll_by(guide, 0.0, (box.y + box.height * 0.4 - 150.0).round())
    press(tab, pointer, first.x, 150.0, wobble: 3.0)
    expect all_she_gave(tab) == before
    expect tab.count(css(":is(input, select, #pin):focus")) == 0
    tried += 1
  }

  expect tried > 0
}

test "a press that comes later, or somewhere else, is a press of its own" {
  set_time_limit(120s)
  (pointer, is_later) = (each(Pointer.all), each(true, false))
  tab = open_phone()
  go_to(tab, :sheet)
  bring_to_middle(tab, "Change roof")
  press(tab, pointer, 320.0, 422.0)
  if is_later { wait(600ms) }
  slider = tab.bounding_box("Roof height")
  (height, shown) = if is_later { (2250, "22.5 m") } else { (1000, "10 m") }
  press(tab, pointer, slider.x + thumb_x(tab, "Roof height", value: height), slider.y + 12.0)
  expect text_of(tab, "#roof-height") == shown
}

test "quick presses on one field's arrow all count" {
  tab = open_phone()
  go_to(tab, :form)
  tab.point_at("Distance", 70.0, 17.0)
  tab.double_click("Distance")
  expect form_figures(tab) == ["42", "", "5", "12"]
}

test "a double click answers only one question" {
  tab = start_at("Can Pujol")
  tab.double_click("No trees")
  expect heading(tab) == "Any ridges toward Dipòsit?"
}

// Nothing is suggested toward Escola, so the button stays put, and Stet lets both clicks through.
test "a double click answers only one question, though the next one's button is the same" {
  tab = start_at("Can Pujol")
  click_each(tab, ["Look at Escola", "No trees"])
  wait(1s)
  tab.double_click("No ridges")
  expect heading(tab) == "Any buildings toward Escola?"
}

test "a double click on Remove takes one answer, and one Undo brings it back" {
  tab = start_at("Can Pujol")
  add(tab, "trees", 40, 8, 11)
  add(tab, "trees", 200, 9, 9)
  tab.double_click("Remove Trees at 40 m")
  expect text_of(tab, "#obstacles span") == "Trees at 200 m, 9 m tall"
  expect text_of(tab, "#caption") == "So far, clear with a 1.5 m mast"
  tab.click("Undo")
  expect text_of(tab, "#obstacles span") == "Trees at 40 m, 8–11 m tall | Trees at 200 m, 9 m tall"
  expect text_of(tab, "#caption") == "So far, clear with a 6 m mast"
}
