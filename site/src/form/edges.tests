// "Distance" and "Other edge", and their sliders.
import test_tabs { css }
import ../helpers { add_stretch, fill_in, finish_questions, heading, sheet, start_at, text_of }

with test_tabs

test "a distance that's blank, or not between the roof and the relay, can't be saved" {
  tab = start_at("Can Pujol")
  tab.click("Add trees")
  tab.type("Distance", each("", "0", "-5", "364", "12.5"))
  expect tab.is_disabled("Save")
  expect text_of(tab, "#effect")
    == "Give a distance from 1 to 363 m, which is just short of the relay."
}

test "an other edge that's off the line, or no whole number, can't be saved" {
  tab = start_at("Can Pujol")
  tab.click("Add trees")
  fill_in(tab, 1, 1, 2)
  tab.type("Other edge", each("364", "0", "200.5", "-3", "2e"))
  tab.press("enter")
  if each(false, true) { tab.click("Power at Celler") }
  expect heading(tab) == "Trees toward Dipòsit" and tab.is_disabled("Save")
  expect text_of(tab, "#effect")
    == "Give the other edge in whole meters, from 1 to 363 m, or leave it empty."
  expect tab.count(css(".obstacle")) == 0
  (control, edge) = each(("Other edge", 363), ("Other edge along the line", 300))
  tab.type(control, "{edge}")
  tab.click("Save")
  expect text_of(tab, "#obstacles span") == "Trees from 1 to {edge} m, 1–2 m tall"
}

test "the same figure in both fields makes a point" {
  tab = start_at("Can Pujol")
  add_stretch(tab, "trees", (40, 40), 1, 2)
  expect text_of(tab, "#obstacles span") == "Trees at 40 m, 1–2 m tall"
  tab.click("Change Trees at 40 m")
  expect tab.value("Other edge") == ""
}

test "both edges can be typed or slid past each other, and neither changes the other" {
  tab = start_at("Can Pujol")
  tab.click("Add trees")
  how = each("", " along the line")
  tab.type("Distance{how}", "100")
  expect tab.value("Other edge") == ""
  for (field, figure, expected) in [
    ("Other edge", 150, ["100", "150"]),
    ("Distance", 200, ["200", "150"]),
    ("Other edge", 40, ["200", "40"]),
  ] {
    tab.type("{field}{how}", "{figure}")
    tab.press("tab")
    for control in ["", " along the line"] {
      expect [tab.value("Distance{control}"), tab.value("Other edge{control}")] == expected
    }
  }

  tab.click("Save")
  expect text_of(tab, "#obstacles span") == "Trees from 40 to 200 m, 5–8 m tall"
}

test "Other edge is empty, or is refused, for as long as she leaves it so" {
  tab = start_at("Can Pujol")
  tab.click("Add trees")
  tab.type("Other edge", each("30,5", "30.5", "-"))
  tab.type("Distance", "40")
  tab.click("Power at Celler")
  expect tab.is_disabled("Save")
  tab.type("Other edge", "")
  tab.click("Save")
  finish_questions(tab, has_trees: true)
  expect sheet(tab) == "Trees at 40 m, 5–8 m tall | 1.5 m mast"
}

// Stet says what it has cleared, and the form waits for her to go back to the field.
test "a refused edge that a click elsewhere has cleared can be left empty" {
  tab = start_at("Can Pujol")
  tab.click("Add trees")
  tab.type("Other edge", "30,5")
  tab.click("Zoom in")
  expect tab.value("Other edge") == "" and tab.is_disabled("Save")
  tab.focus("Other edge")
  tab.click("Save")
  expect text_of(tab, "#obstacles span") == "Trees at 121 m, 5–8 m tall"
}
