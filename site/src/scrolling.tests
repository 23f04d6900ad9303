// Scrolling changes no figure, and a finger can still work a slider.
import test_tabs { BrowserTab, css }
import ./helpers { click_each, figures, finish, open_phone, sheet, swipe, text_of, thumb_x }

with test_tabs

fn scrolled(tab: BrowserTab) -> F64 { -tab.bounding_box(css(".page")).y }

// It swipes 200 px straight up, and expects the page to follow.
fn scroll_from(tab: BrowserTab, slider: Str, x: F64) {
  y = tab.bounding_box(slider).height / 2.0
  tab.finger_down(slider, x, y)
  before = scrolled(tab)
  tab.finger_move(slider, x, y - 200.0)
  tab.finger_up()
  expect scrolled(tab) > before + 100.0
}

test "a swipe up from any of the form's sliders scrolls, and leaves the figures alone" {
  set_time_limit(120s)
  tab = open_phone()
  click_each(tab, ["This is my roof", "Add trees"])
  tab.type("Distance", "40")
  tab.type("Other estimate", "12")
  for slider in ["Distance along the line", "Other edge along the line", "Maximum"] {
    scroll_from(tab, slider, 0.8 * tab.bounding_box(slider).width)
    expect figures(tab) == ["40", "", "5", "12"]
    scroll_from(tab, slider, thumb_x(tab, slider))
    expect figures(tab) == ["40", "", "5", "12"]
  }

  finish(tab)
  expect sheet(tab) == "Trees at 40 m, 5–12 m tall | 6 m mast"
}

test "a swipe up from the roof's slider leaves its height, and a drag sideways is one change" {
  tab = open_phone()
  scroll_from(tab, "Roof height", 0.8 * tab.bounding_box("Roof height").width)
  expect text_of(tab, "#roof-height") == "7 m" and tab.is_disabled("Undo")

  tab.finger_down("Roof height", thumb_x(tab, "Roof height"), 12.0)
  for (height, shown) in [(1200, "12 m"), (1500, "15 m")] {
    tab.finger_move("Roof height", thumb_x(tab, "Roof height", value: height), 12.0)
    expect text_of(tab, "#roof-height") == shown
  }

  tab.finger_up()
  expect text_of(tab, "#roof-height") == "15 m"
  tab.click("Undo")
  expect text_of(tab, "#roof-height") == "7 m" and tab.is_disabled("Undo")
}
