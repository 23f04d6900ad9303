// What a mouse can do or find out on the plan, the keyboard can too.
import test_tabs { BrowserTab, css, open_tab }
import ./helpers { point_on_plan, roof_spot, start_at }
import ./rules/network { Relay }

with test_tabs

test "the keys can move the roof by less than ten meters" {
  tab = open_tab("/")
  tab.press_in(css("#pin"), "alt+up")
  expect tab.attribute(css("#pin"), "transform") == "translate(1680 1359)"
}

test "looking at a relay that's ruled out says where it stands" {
  tab = start_at("Can Pujol")
  tab.press_in("Look at Mas Roig", "enter")
  expect tab.has_text(css(".guide"), "the red farmhouse")
}

test "the keys can take the roof to the very spot that a click does" {
  set_time_limit(120s)
  (x, y) = each((1803.0, 1483.0), (1557.0, 1233.0))
  tab = open_tab("/")
  point_on_plan(tab, x, y)
  tab.pointer_down()
  tab.pointer_up()
  clicked = roof_spot(tab)
  tab.click("Undo")
  expect roof_spot(tab) == (1680, 1360) and clicked != (1680, 1360)
  walk(tab, clicked.0 - 1680, "left", "right")
  walk(tab, clicked.1 - 1360, "up", "down")
  expect roof_spot(tab) == clicked
}

fn walk(tab: BrowserTab, meters: Int, back: Str, forward: Str) {
  (arrow, size) = (if meters < 0 { back } else { forward }, meters.abs())
  for (held, presses) in [("shift+", size / 100), ("", size / 10 % 10), ("alt+", size % 10)] {
    for _ in 0..presses { tab.press_in(css("#pin"), "{held}{arrow}") }
  }
}

test "a relay's button tells where it stands, as its tooltip does" {
  relay = each(Relay.all)
  tab = start_at("Can Pujol")
  tab.press_in("Look at {relay.label}", "enter")
  expect tab.has_text(css(".guide"), relay.site)
}
