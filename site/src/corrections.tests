// A correction gives all of a marked wood, ridge or group of buildings her heights.
import test_tabs { BrowserTab, css }
import ./helpers { add, click_each, heading, start_at, text_of }

with test_tabs

const finish = ["No more trees", "No ridges", "No buildings"]

fn correct(tab: BrowserTab, what: Str, one: Int, other: Int) {
  tab.click("Count {what}")
  tab.type("One estimate", "{one}")
  tab.type("Other estimate", "{other}")
  tab.click("Save")
}

// The distance of the only suggestion, which has to be the Pujol pines with these heights of hers.
fn pines_distance(tab: BrowserTab, heights: Str) -> Int {
  expect text_of(tab, "#hints strong") == "The Pujol pines"
  (start, rest) = text_of(tab, "#hints small").cut_text(" m, ")
  expect rest == "{heights} m tall"
  start.strip_prefix("With your heights: at ")?.to_int() else panic("it says {start}")
}

test "a wood that she has corrected is suggested again, where it's worst at her heights" {
  tab = start_at("Can Pujol")
  correct(tab, "The Pujol pines", 8, 10)
  expect text_of(tab, "#obstacles span") == "Trees at 261 m, 8–10 m tall"
  distance = pines_distance(tab, "8–10")
  expect 100 <= distance <= 120
  click_each(tab, finish)
  expect text_of(tab, "#mast > strong") == "No mast" and pines_distance(tab, "8–10") == distance
  click_each(tab, ["Count The Pujol pines", "Save"])
  expect text_of(tab, "#mast > strong") == "4.5 m mast" and tab.count(css("#hints")) == 0
}

test "it's suggested again only if some part of it needs a taller mast than her correction" {
  tab = start_at("Can Pujol")
  correct(tab, "The Pujol pines", 3, 6)
  click_each(tab, finish)
  expect text_of(tab, "#mast > strong") == "No mast" and tab.count(css("#hints")) == 0
  tab.click("Change Trees at 261 m")
  tab.type("Other estimate", "7")
  tab.click("Save")
  expect text_of(tab, "#mast > strong") == "No mast" and 92 <= pines_distance(tab, "3–7") <= 100
}

// Toward Dipòsit, the old town calls for 3 sections as the plan has it, and for 6 at 15 m.
test "buildings that she made taller toward one relay are as tall on the line to another" {
  tab = start_at("Cal Forner")
  click_each(tab, ["No trees", "No ridges"])
  correct(tab, "The old town", 13, 15)
  click_each(tab, ["Look at Dipòsit", "No trees", "No ridges", "No buildings"])
  expect heading(tab) == "Yes! Join through Dipòsit"
  expect text_of(tab, "#hints strong, #hints small")
    == "The old town | With your heights: at 52 m, 13–15 m tall"
  click_each(tab, ["Count The old town", "Save"])
  expect text_of(tab, "#mast > strong") == "9 m mast" and tab.count(css("#hints")) == 0
}

test "correcting the second suggestion brings no third" {
  tab = start_at("Can Pujol")
  correct(tab, "The Pujol pines", 8, 10)
  correct(tab, "The Pujol pines", 2, each(3, 12))
  expect heading(tab) == "Any trees toward Dipòsit?" and tab.count(css("#hints")) == 0
}

test "of several corrections, the one with the tallest estimate gives both heights" {
  tab = start_at("Can Pujol")
  for (shortest, tallest) in each([(9, 9), (4, 10)], [(4, 10), (9, 9)]) {
    add(tab, "trees", 261, shortest, tallest)
  }

  expect 100 <= pines_distance(tab, "4–10") <= 120
}
