// What a mouse can do or find out on the plan, the keyboard can too.
import test_tabs { css, open_tab }
import ./helpers { start_at }

with test_tabs

test "the keys can move the roof by less than ten meters" {
  tab = open_tab("/")
  tab.press_in(css("#pin"), "alt+up")
  expect tab.attribute(css("#pin"), "transform") == "translate(1680 1359)"
}

test "looking at a relay that's ruled out says where it stands" {
  tab = start_at("Can Pujol")
  tab.press_in("Look at Mas Roig", "enter")
  expect tab.has_text(css(".guide"), "the red farmhouse")
}
