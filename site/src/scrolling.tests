// Scrolling changes no figure, and a finger can still work a slider.
import random
import test_tabs { BrowserTab, css, wait }
import ./helpers {
  Screen, all_she_gave, bring_to_middle, click_each, finish_questions, form_figures, go_to,
  open_phone, sheet, text_of, thumb_x,
}

with test_tabs

fn scrolled(tab: BrowserTab) -> F64 { -tab.bounding_box(css(".page")).y }

// It swipes 200 px straight up, and expects the page to follow.
fn scroll_from(tab: BrowserTab, slider: Str, x: F64) {
  y = tab.bounding_box(slider).height / 2.0
  bring_to_middle(tab, slider)
  tab.finger_down(slider, x, y)
  before = scrolled(tab)
  tab.finger_move(slider, x, y - 200.0)
  tab.finger_up()
  expect scrolled(tab) > before + 100.0
}

test "a swipe up from any of the form's sliders scrolls, and leaves the figures alone" {
  set_time_limit(120s)
  tab = open_phone()
  click_each(tab, ["This is my roof", "Add trees"])
  tab.type("Distance", "40")
  tab.type("Other estimate", "12")
  for slider in ["Distance along the line", "Other edge along the line", "Maximum"] {
    scroll_from(tab, slider, 0.8 * tab.bounding_box(slider).width)
    expect form_figures(tab) == ["40", "", "5", "12"]
    scroll_from(tab, slider, thumb_x(tab, slider))
    expect form_figures(tab) == ["40", "", "5", "12"]
  }

  tab.click("Save")
  finish_questions(tab, has_trees: true)
  expect sheet(tab) == "Trees at 40 m, 5–12 m tall | 6 m mast"
}

test "a swipe up from the roof's slider leaves its height, and a drag sideways is one change" {
  tab = open_phone()
  scroll_from(tab, "Roof height", 0.8 * tab.bounding_box("Roof height").width)
  expect text_of(tab, "#roof-height") == "7 m" and tab.is_disabled("Undo")

  tab.finger_down("Roof height", thumb_x(tab, "Roof height"), 12.0)
  for (height, shown) in [(1200, "12 m"), (1500, "15 m")] {
    tab.finger_move("Roof height", thumb_x(tab, "Roof height", value: height), 12.0)
    expect text_of(tab, "#roof-height") == shown
  }

  tab.finger_up()
  expect text_of(tab, "#roof-height") == "15 m"
  tab.click("Undo")
  expect text_of(tab, "#roof-height") == "7 m" and tab.is_disabled("Undo")
}

// The controls are found on the page, so one that's added later is tried too.
test "no swipe or wheel that scrolls changes anything, whichever control it starts on" {
  set_time_limit(120s)
  screen = each(Screen.all)
  tab = open_phone()
  go_to(tab, screen)
  before = all_she_gave(tab)
  var rng = random.new(Int(screen))
  (guide, controls) = (css(".guide"), css(".guide :is(input, button)"))
  for i in 0..tab.count(controls) {
    for _ in 0..2 {
      (frame, it) = (tab.bounding_box(guide), tab.bounding_boxes(controls)[i])
      x = it.x - frame.x + 2.0 + (it.width - 4.0) * rng.float()
      y = it.y - frame.y + it.height / 2.0
      tab.finger_down(guide, x, y)

      // It goes up or down, whichever has more room, and leans by up to 44°.
      is_high = tab.bounding_box(guide).y + y < 422.0
      down = (40.0 + 100.0 * rng.float()) * if is_high { 1.0 } else { -1.0 }
      across = down * 0.96 * (2.0 * rng.float() - 1.0)
      tab.finger_move(guide, (x + across).clamp(0.0, frame.width), y + down)
      tab.finger_up()
      expect all_she_gave(tab) == before
    }
  }

  if screen is :form | :refused_form {
    for field in [
      "Distance",
      "Other edge",
      "One estimate",
      "Other estimate",
      "Other edge along the line",
    ] {
      tab.focus(field)
      tab.scroll_by(field, 0.0, 100.0)
      expect all_she_gave(tab) == before
    }
  }
}

test "a swipe with two fingers, each on a slider, changes nothing" {
  tab = open_phone()
  go_to(tab, :form)
  sliders = ["Distance along the line", "Other edge along the line"]
  bring_to_middle(tab, sliders[0])
  for i, it in sliders { tab.finger_down(it, 200.0, 12.0, finger: i + 1) }
  for i, it in sliders { tab.finger_move(it, 200.0, -100.0, finger: i + 1) }
  for finger in [1, 2] { tab.finger_up(finger: finger) }
  expect form_figures(tab) == ["40", "", "5", "12"]
}

test "a finger that taps a slider, or drags more across than down, sets its figure alone" {
  set_time_limit(120s)
  (across, down) = each((0.0, 0.0), (-60.0, 0.0), (-60.0, 45.0))
  tab = open_phone()
  slide_to(tab, "Roof height", 1500, across, down)
  expect text_of(tab, "#roof-height") == "15 m"
  tab.reload()
  expect text_of(tab, "#roof-height") == "15 m"

  click_each(tab, ["This is my roof", "Add trees"])
  wait(1s)
  for (slider, value, expected) in [
    ("Distance along the line", 182, "182, , 5, 8"),
    ("Other edge along the line", 250, "182, 250, 5, 8"),
    ("Maximum", 20, "182, 250, 5, 20"),
  ] {
    slide_to(tab, slider, value, across, down)
    expect form_figures(tab).join(", ") == expected and tab.value(slider) == "{value}"
  }
}

// The finger moves by so much, and ends at `value`. It's placed against the guide, since the two
// halves of the height slider change their sizes as it goes.
fn slide_to(tab: BrowserTab, slider: Str, value: Int, across: F64, down: F64) {
  (frame, it) = (tab.bounding_box(css(".guide")), tab.bounding_box(slider))
  x = it.x - frame.x + thumb_x(tab, slider, value: value)
  y = it.y - frame.y + it.height / 2.0
  tab.finger_down(css(".guide"), x - across, y)
  if across != 0.0 { tab.finger_move(css(".guide"), x, y + down) }
  tab.finger_up()
}
