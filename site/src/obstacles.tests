// The figures here were worked out apart from the page, with the textbook's formula in floats.
import test_tabs { css }
import ./helpers { add, altitude_at, fill_in, finish_questions, heading, number, start_at, text_of }

with test_tabs

// At 11 m, the near trees call for 3.18 sections, and at 8 m for 0.93. The far ones call for 0.69.
test "the mast clears the tallest estimate, and each obstacle shows its clearance" {
  tab = start_at("Can Pujol")
  add(tab, "trees", 200, 9, 9)
  expect text_of(tab, "#caption") == "So far, clear with a 1.5 m mast"
  add(tab, "trees", 40, 8, 11)
  expect text_of(tab, "#caption") == "So far, clear with a 6 m mast"
  expect text_of(tab, "#obstacles span") == "Trees at 40 m, 8–11 m tall | Trees at 200 m, 9 m tall"
  expect text_of(tab, "#obstacles small") == "Clear by 1 m | Clear by 2.2 m"
}

// The ground is at 436.1 m there.
test "an obstacle is drawn where it stands, up to its tallest estimate" {
  tab = start_at("Can Pujol")
  add(tab, "trees", 40, 8, 11)
  expect altitude_at(tab, number(tab, ".obstacle .top", "y1")).is_near(447.11, 0.15)
  (start, end) = (number(tab, ".sight-line", "x1"), number(tab, ".sight-line", "x2"))
  expect ((number(tab, ".obstacle text", "x") - start) / (end - start) * 364.0).is_near(40.0, 0.2)
  expect altitude_at(tab, number(tab, ".sight-line", "y1")).is_near(447.92, 0.15)
}

test "the side view follows the form, and Cancel or Escape leaves nothing behind" {
  tab = start_at("Can Pujol")
  tab.click("Add trees")
  fill_in(tab, 40, 8, 11)
  expect text_of(tab, "#effect") == "So far, clear with a 6 m mast."
  expect tab.count(css(".obstacle")) == 1
  if each(true, false) { tab.click("Cancel") } else { tab.press("escape") }
  expect tab.count(css(".obstacle")) == 0 and tab.is_visible("No trees")
}

test "changing an obstacle replaces it, and removing it lowers the mast" {
  tab = start_at("Can Pujol")
  add(tab, "trees", 40, 8, 11)
  tab.click("Change Trees at 40 m")
  tab.type("Other estimate", "8")
  tab.press("enter")
  expect text_of(tab, "#obstacles span") == "Trees at 40 m, 8 m tall"
  expect text_of(tab, "#caption") == "So far, clear with a 1.5 m mast"
  tab.click("Remove Trees at 40 m")
  expect text_of(tab, "#caption") == "So far, clear with no mast"
}

test "a distance that's blank, or not between the roof and the relay, can't be saved" {
  tab = start_at("Can Pujol")
  tab.click("Add trees")
  tab.type("Distance", each("", "0", "-5", "364", "12.5"))
  expect tab.is_disabled("Save")
  expect text_of(tab, "#effect")
    == "Give a distance from 1 to 363 m, which is just short of the relay."
}

test "the slider spans the two figures, in either order and however tall" {
  tab = start_at("Can Pujol")
  tab.click("Add trees")
  tab.type("One estimate", "60")
  tab.press("tab")
  expect tab.value("Other estimate") == "8"
  expect tab.value("Minimum") == "8" and tab.value("Maximum") == "60"
  tab.type("Other estimate", "3")
  tab.press("tab")
  expect tab.value("One estimate") == "60"
  expect tab.value("Minimum") == "3" and tab.value("Maximum") == "60"
}

test "a height that's out of bounds is never saved as some other height" {
  tab = start_at("Can Pujol")
  tab.click("Add trees")
  tab.type("Other estimate", each("250", "0", "", "12.5"))
  if each(true, false) { tab.press("enter") } else if tab.is_enabled("Save") { tab.click("Save") }
  expect heading(tab) == "Trees toward Dipòsit"
}

test "an obstacle that no mast clears moves the questions to the next relay" {
  tab = start_at("Can Pujol")
  tab.click("No trees")
  add(tab, "a ridge", 40, 10, 15)
  expect heading(tab) == "Any trees toward Ajuntament?"
  expect tab.count(css(".obstacle")) == 0
}

test "the sliders and the fields keep in step" {
  tab = start_at("Can Pujol")
  tab.click("Add trees")
  fill_in(tab, 40, 8, 11)
  expect tab.value("Distance along the line") == "40" and tab.value("Maximum") == "11"
  tab.type("Distance along the line", "55")
  tab.type("Maximum", "12")
  tab.type("Minimum", "6")
  tab.click("Save")
  expect text_of(tab, "#obstacles span") == "Trees at 55 m, 6–12 m tall"
}

test "the taller figure is kept though it was typed first" {
  tab = start_at("Can Pujol")
  tab.click("Add trees")
  tab.type("Distance", "40")
  tab.type("One estimate", "12")
  tab.press("tab")
  tab.type("Other estimate", "8")
  expect text_of(tab, "#effect") == "So far, clear with a 6 m mast."
  if each(true, false) { tab.click("Save") } else { tab.press("enter") }
  expect text_of(tab, "#obstacles span") == "Trees at 40 m, 8–12 m tall"
  finish_questions(tab, has_trees: true)
  expect text_of(tab, "#mast > strong, #mast > span")
    == "6 m mast | 4 sections of 1.5 m | Dish 13 m above ground"
}

test "a figure that's typed below the other leaves that one alone" {
  tab = start_at("Can Pujol")
  tab.click("Add trees")
  tab.type("Distance", "40")
  tab.type("Other estimate", "3")
  tab.press("tab")
  expect tab.value("One estimate") == "5" and tab.value("Other estimate") == "3"
  tab.click("Save")
  expect text_of(tab, "#obstacles span") == "Trees at 40 m, 3–5 m tall"
  expect text_of(tab, "#caption") == "So far, clear with no mast"
}

test "the form asks for the first figure that's refused, and saves one that blocks the link" {
  tab = start_at("Can Pujol")
  tab.click("Add trees")
  tab.type("Distance", "364")
  tab.type("Other edge", "0")
  tab.type("Other estimate", "201")
  for (field, figure, request) in [
    ("Distance", "40", "Give a distance from 1 to 363 m, which is just short of the relay."),
    ("Other edge", "", "Give the other edge in whole meters, from 1 to 363 m, or leave it empty."),
    (
      "Other estimate",
      "200",
      "Give both heights in whole meters, from 1 to 200. If in doubt, round up.",
    ),
  ] {
    expect text_of(tab, "#effect") == request and tab.is_disabled("Save")
    tab.type(field, figure)
  }

  expect text_of(tab, "#effect") == "Not clear, even with a 9 m mast." and tab.is_enabled("Save")
}
