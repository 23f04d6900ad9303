// The figures here were worked out apart from the page, with the textbook's formula in floats.
import test_tabs { css }
import ./helpers { add, altitude_at, heading, number, start_at, text_of }

with test_tabs

// At 11 m, the near trees call for 3.18 sections, and at 8 m for 0.93. The far ones call for 0.69.
test "the mast clears the tallest estimate, and each obstacle shows its clearance" {
  tab = start_at("Can Pujol")
  add(tab, "trees", 200, 9, 9)
  expect text_of(tab, "#caption") == "So far, clear with a 1.5 m mast"
  add(tab, "trees", 40, 8, 11)
  expect text_of(tab, "#caption") == "So far, clear with a 6 m mast"
  expect text_of(tab, "#obstacles span") == "Trees at 40 m, 8–11 m tall | Trees at 200 m, 9 m tall"
  expect text_of(tab, "#obstacles small") == "Clear by 1 m | Clear by 2.2 m"
}

// The ground is at 436.1 m there.
test "an obstacle is drawn where it stands, up to its tallest estimate" {
  tab = start_at("Can Pujol")
  add(tab, "trees", 40, 8, 11)
  expect altitude_at(tab, number(tab, ".obstacle .top", "y1")).is_near(447.11, 0.15)
  (start, end) = (number(tab, ".sight-line", "x1"), number(tab, ".sight-line", "x2"))
  expect ((number(tab, ".obstacle text", "x") - start) / (end - start) * 364.0).is_near(40.0, 0.2)
  expect altitude_at(tab, number(tab, ".sight-line", "y1")).is_near(447.92, 0.15)
}

test "changing an obstacle replaces it, and removing it lowers the mast" {
  tab = start_at("Can Pujol")
  add(tab, "trees", 40, 8, 11)
  tab.click("Change Trees at 40 m")
  tab.type("Other estimate", "8")
  tab.press("enter")
  expect text_of(tab, "#obstacles span") == "Trees at 40 m, 8 m tall"
  expect text_of(tab, "#caption") == "So far, clear with a 1.5 m mast"
  tab.click("Remove Trees at 40 m")
  expect text_of(tab, "#caption") == "So far, clear with no mast"
}

test "an obstacle that no mast clears moves the questions to the next relay" {
  tab = start_at("Can Pujol")
  tab.click("No trees")
  add(tab, "a ridge", 40, 10, 15)
  expect heading(tab) == "Any trees toward Ajuntament?"
  expect tab.count(css(".obstacle")) == 0
}
