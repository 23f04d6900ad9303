// Her answers, as they're listed, changed and removed.
// The figures here were worked out apart from the page, with the textbook's formula in floats.
import test_tabs { css }
import ./helpers { add, add_stretch, finish_questions, start_at, text_of }

with test_tabs

// At 11 m, the near trees call for 3.18 sections, and at 8 m for 0.93. The far ones call for 0.69.
test "the mast clears the tallest estimate, and each obstacle shows its clearance" {
  tab = start_at("Can Pujol")
  add(tab, "trees", 200, 9, 9)
  expect text_of(tab, "#caption") == "So far, clear with a 1.5 m mast"
  add(tab, "trees", 40, 8, 11)
  expect text_of(tab, "#caption") == "So far, clear with a 6 m mast"
  expect text_of(tab, "#obstacles span") == "Trees at 40 m, 8–11 m tall | Trees at 200 m, 9 m tall"
  expect text_of(tab, "#obstacles small") == "Clear by 1 m | Clear by 2.2 m"
}

test "changing an obstacle replaces it, and removing it lowers the mast" {
  tab = start_at("Can Pujol")
  add(tab, "trees", 40, 8, 11)
  tab.click("Change Trees at 40 m")
  tab.type("Other estimate", "8")
  tab.press("enter")
  expect text_of(tab, "#obstacles span") == "Trees at 40 m, 8 m tall"
  expect text_of(tab, "#caption") == "So far, clear with a 1.5 m mast"
  tab.click("Remove Trees at 40 m")
  expect text_of(tab, "#caption") == "So far, clear with no mast"
}

test "a wood calls for the mast of its worst meter, and is one answer to change or undo" {
  tab = start_at("Mas Nou")
  tab.click("Look at Ermita")
  add_stretch(tab, "trees", (900, 560), 12, 14)
  finish_questions(tab, has_trees: true)
  expect text_of(tab, "#mast > strong") == "9 m mast"
  expect text_of(tab, "#obstacles span, #obstacles small")
    == "Trees from 560 to 900 m, 12–14 m tall | Clear by 0.4 m"
  expect text_of(tab, "#doubt")
    == "Worth measuring: if the top of the trees from 560 to 900 m is only 12 m up, you would need a 6 m mast."

  tab.click("Change Trees from 560 to 900 m")
  expect tab.value("Distance") == "560" and tab.value("Other edge") == "900"
  tab.type("Other edge", "")
  tab.click("Save")
  expect text_of(tab, "#mast > strong, #obstacles span") == "No mast | Trees at 560 m, 12–14 m tall"
  tab.click("Undo")
  expect text_of(tab, "#mast > strong, #obstacles span")
    == "9 m mast | Trees from 560 to 900 m, 12–14 m tall"
  tab.reload()
  tab.click("Remove Trees from 560 to 900 m")
  expect text_of(tab, "#mast > strong") == "No mast" and tab.count(css("#obstacles")) == 0
}

test "both edges of a far-off stretch have their commas, but not in its buttons' names" {
  tab = start_at("Mas Nou")
  tab.click("Look at Ermita")
  add_stretch(tab, "trees", (1000, 1200), 1, 2)
  expect text_of(tab, "#obstacles span") == "Trees from 1,000 to 1,200 m, 1–2 m tall"
  expect ["first", "last"].map(
    it => tab.attribute(css("#obstacles button:{it}-of-type"), "aria-label")
  ) == [some("Change Trees from 1000 to 1200 m"), some("Remove Trees from 1000 to 1200 m")]
}
