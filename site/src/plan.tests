// What the plan of the valley shows.
import test_tabs { css, open_tab }
import ./helpers { add_stretch, corners, start_at, text_of }

with test_tabs

test "the plan has a contour every five meters" {
  expect open_tab("/").count(css(".contour")) == 12
}

// Molí is off, and Ermita – Castell is broken, which leaves four links out of use.
test "the key explains the red cross and the dotted links" {
  tab = open_tab("/")
  expect tab.count(css("#plan .break")) == 1 and tab.count(css("#plan .dead")) == 4
  expect text_of(tab, ".legend li:has(.cross)") == "Broken link"
  expect text_of(tab, ".legend li:has(.dots)") == "Link out of use"
}

// The line runs from 2760, 620 to 1130, 300.
test "the plan shows a stretch's length" {
  tab = start_at("Mas Nou")
  tab.click("Look at Ermita")
  add_stretch(tab, "trees", (900, 560), 12, 14)
  expect corners(tab, ".footprint") == [(2210.0, 512.0), (1877.0, 447.0)]
}
