import test_tabs { css }
import ./helpers { click_each, heading, number, start_at, text_of }

with test_tabs

test "a hint fills in the form, and counts only once it's saved" {
  tab = start_at("Can Pujol")
  expect text_of(tab, "#hints small") == "On the plan: at 261 m, 14–20 m tall"
  expect text_of(tab, "#caption") == "So far, clear with no mast"
  tab.click("Count The Pujol pines")
  expect tab.value("Distance") == "261" and tab.value("Tallest estimate") == "20"
  expect text_of(tab, "#effect") == "Not clear, even with a 9 m mast."
  expect (number(tab, ".sighting", "cx"), number(tab, ".sighting", "cy")) == (1924.0, 1267.0)
  tab.click("Save")
  expect heading(tab) == "Any trees toward Ajuntament?"
  expect text_of(tab, "#hints strong") == "The almond trees"
}

test "a recommendation warns of what the plan shows and she left out" {
  tab = start_at("Cal Forner")
  click_each(tab, ["No trees", "No ridges", "No buildings"])
  expect text_of(tab, "#hints strong") == "The old town"
  click_each(tab, ["Count The old town", "Save"])
  expect text_of(tab, "#mast > strong") == "4.5 m mast" and tab.count(css("#hints")) == 0
}
