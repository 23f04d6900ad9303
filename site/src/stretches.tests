// An obstacle that has two edges.
import test_tabs { css }
import ./helpers { add_stretch, fill_in, finish_questions, heading, start_at, text_of }

with test_tabs

test "a wood calls for the mast of its worst meter, and is one answer to change or undo" {
  tab = start_at("Mas Nou")
  tab.click("Look at Ermita")
  add_stretch(tab, "trees", (900, 560), 12, 14)
  finish_questions(tab, has_trees: true)
  expect text_of(tab, "#mast > strong") == "9 m mast"
  expect text_of(tab, "#obstacles span, #obstacles small")
    == "Trees from 560 to 900 m, 12–14 m tall | Clear by 0.4 m"
  expect text_of(tab, "#doubt")
    == "Worth measuring: if the top of the trees from 560 to 900 m is only 12 m up, you would need a 6 m mast."

  tab.click("Change Trees from 560 to 900 m")
  expect tab.value("Distance") == "560" and tab.value("Other edge") == "900"
  tab.type("Other edge", "")
  tab.click("Save")
  expect text_of(tab, "#mast > strong, #obstacles span") == "No mast | Trees at 560 m, 12–14 m tall"
  tab.click("Undo")
  expect text_of(tab, "#mast > strong, #obstacles span")
    == "9 m mast | Trees from 560 to 900 m, 12–14 m tall"
  tab.reload()
  tab.click("Remove Trees from 560 to 900 m")
  expect text_of(tab, "#mast > strong") == "No mast" and tab.count(css("#obstacles")) == 0
}

test "an other edge that's off the line, or no whole number, can't be saved" {
  tab = start_at("Can Pujol")
  tab.click("Add trees")
  fill_in(tab, 1, 1, 2)
  tab.type("Other edge", each("364", "0", "200.5", "-3", "2e"))
  tab.press("enter")
  if each(false, true) { tab.click("Power at Celler") }
  expect heading(tab) == "Trees toward Dipòsit" and tab.is_disabled("Save")
  expect text_of(tab, "#effect")
    == "Give the other edge in whole meters, from 1 to 363 m, or leave it empty."
  expect tab.count(css(".obstacle")) == 0
  (control, edge) = each(("Other edge", 363), ("Other edge along the line", 300))
  tab.type(control, "{edge}")
  tab.click("Save")
  expect text_of(tab, "#obstacles span") == "Trees from 1 to {edge} m, 1–2 m tall"
}

test "the same figure in both fields makes a point" {
  tab = start_at("Can Pujol")
  add_stretch(tab, "trees", (40, 40), 1, 2)
  expect text_of(tab, "#obstacles span") == "Trees at 40 m, 1–2 m tall"
  tab.click("Change Trees at 40 m")
  expect tab.value("Other edge") == ""
}

test "both edges can be typed or slid past each other, and neither changes the other" {
  tab = start_at("Can Pujol")
  tab.click("Add trees")
  how = each("", " along the line")
  tab.type("Distance{how}", "100")
  expect tab.value("Other edge") == ""
  for (field, figure, expected) in [
    ("Other edge", 150, ["100", "150"]),
    ("Distance", 200, ["200", "150"]),
    ("Other edge", 40, ["200", "40"]),
  ] {
    tab.type("{field}{how}", "{figure}")
    tab.press("tab")
    for control in ["", " along the line"] {
      expect [tab.value("Distance{control}"), tab.value("Other edge{control}")] == expected
    }
  }

  tab.click("Save")
  expect text_of(tab, "#obstacles span") == "Trees from 40 to 200 m, 5–8 m tall"
}

test "both edges of a far-off stretch have their commas, but not in its buttons' names" {
  tab = start_at("Mas Nou")
  tab.click("Look at Ermita")
  add_stretch(tab, "trees", (1000, 1200), 1, 2)
  expect text_of(tab, "#obstacles span") == "Trees from 1,000 to 1,200 m, 1–2 m tall"
  expect ["first", "last"].map(
    it => tab.attribute(css("#obstacles button:{it}-of-type"), "aria-label")
  ) == [some("Change Trees from 1000 to 1200 m"), some("Remove Trees from 1000 to 1200 m")]
}
