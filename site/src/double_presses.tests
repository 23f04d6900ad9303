// The second half of a double tap or click does nothing to a control that the first half brought.
import test_tabs { BrowserTab, css, wait }
import ./helpers { bring_to_middle, go_to, heading, open_phone, roof_spot, sheet, text_of }

with test_tabs

fn tap_window(tab: BrowserTab, x: F64, y: F64) {
  page = tab.bounding_box(css("body"))
  tab.finger_down(css("body"), x - page.x, y - page.y)
  tab.finger_up()
}

test "a double tap or click on Change roof leaves the roof as it was" {
  set_time_limit(120s)
  (width, height) = each((390, 844), (375, 667), (430, 932), (768, 1024))
  tab = open_phone(width: width, height: height)
  go_to(tab, :sheet)
  bring_to_middle(tab, "Change roof", height: height)
  if each(true, false) {
    button = tab.bounding_box("Change roof")
    for _ in 0..2 {
      tap_window(tab, button.x + button.width / 2.0, button.y + button.height / 2.0)
      wait(200ms)
    }
  } else {
    tab.double_click("Change roof")
  }

  expect heading(tab) == "Where is your roof?"
  expect roof_spot(tab) == (1680, 1360) and text_of(tab, "#roof-height") == "7 m"
  wait(1s)
  tab.click("This is my roof")
  expect sheet(tab) == "Trees at 40 m, 5–12 m tall | 6 m mast"
}
