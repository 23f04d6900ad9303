// A correction gives all of a marked wood, ridge or group of buildings her heights.
import test_tabs { BrowserTab }
import ./helpers {
  add_stretch, click_each, finish_questions, heading, save_heights, skip_to_buildings, start_at,
  suggested, text_of,
}

with test_tabs

const the_pines = "The Pujol pines | On the plan: from 92 to 261 m, 14–20 m tall"

test "a wood that she has corrected counts from edge to edge, and isn't suggested again" {
  tab = start_at("Can Pujol")
  expect suggested(tab) == the_pines
  click_each(tab, ["Count The Pujol pines", "Save"])
  expect text_of(tab, "#passed-over span")
    == "Dipòsit. Clearing the trees from 92 to 261 m would take 23 pole sections, and the most is 6."
  click_each(tab, ["Review Dipòsit", "Change Trees from 92 to 261 m"])
  save_heights(tab, 8, 10)
  finish_questions(tab, has_trees: true)
  expect text_of(tab, "#mast > strong, #obstacles span, #obstacles small")
    == "4.5 m mast | Trees from 92 to 261 m, 8–10 m tall | Clear by 0.1 m"
  expect suggested(tab) == ""
}

test "trimming or widening a wood, and lowering it, leaves the warning" {
  tab = start_at("Can Pujol")
  tab.click("Count The Pujol pines")
  tab.type("Other edge", "200")
  save_heights(tab, 8, 10)
  finish_questions(tab, has_trees: true)
  expect text_of(tab, "#mast > strong") == "4.5 m mast" and suggested(tab) == the_pines
  tab.click("Change Trees from 92 to 200 m")
  tab.type("Distance", "50")
  tab.type("Other edge", "300")
  save_heights(tab, 2, 3)
  expect text_of(tab, "#mast > strong") == "No mast" and suggested(tab) == the_pines
}

test "one meter in the old town is enough for a match" {
  tab = start_at("Cal Forner")
  skip_to_buildings(tab)
  add_stretch(tab, "a building", (40, 56), 8, 13)
  expect suggested(tab) == "The old town | On the plan: from 57 to 285 m, 8–12 m tall"
  tab.click("Change Building from 40 to 56 m")
  tab.type("Other edge", "57")
  tab.click("Save")
  expect heading(tab) == "Any buildings toward Ajuntament?" and suggested(tab) == ""
}

fn with_a_taller_old_town() -> BrowserTab {
  tab = start_at("Cal Forner")
  skip_to_buildings(tab)
  tab.click("Count The old town")
  save_heights(tab, 13, 15)
  tab.click("No more buildings")
  expect text_of(tab, "#mast > strong") == "9 m mast" and suggested(tab) == ""
  tab.click("Look at Dipòsit")
  finish_questions(tab)
  tab
}

// Toward Dipòsit, the old town calls for 3 sections as the plan has it, and for 6 at 15 m.
test "buildings that she made taller toward one relay are as tall on the line to another" {
  tab = with_a_taller_old_town()
  expect heading(tab) == "Yes! Join through Dipòsit"
  expect suggested(tab) == "The old town | With your heights: from 52 to 296 m, 13–15 m tall"
  click_each(tab, ["Count The old town", "Save"])
  expect text_of(tab, "#mast > strong") == "9 m mast" and suggested(tab) == ""
}

// Molí is straight behind Ajuntament, so her correction stands on that line too, edge for edge.
test "a lower correction leaves the plan's warning on other lines, unless it stands on them" {
  tab = with_a_taller_old_town()
  click_each(tab, ["Look at Ajuntament", "Change Building from 57 to 285 m"])
  save_heights(tab, 3, 4)
  tab.click("Look at Dipòsit")
  expect suggested(tab) == "The old town | On the plan: from 52 to 296 m, 8–12 m tall"
  click_each(tab, ["Power at Molí", "Look at Molí"])
  skip_to_buildings(tab)
  expect text_of(tab, "#obstacles span") == "Building from 57 to 285 m, 3–4 m tall"
  expect suggested(tab) == ""
}

test "of several corrections, the one with the tallest estimate gives both heights" {
  tab = start_at("Cal Forner")
  skip_to_buildings(tab)
  for (shortest, tallest) in each([(13, 13), (4, 14)], [(4, 14), (13, 13)]) {
    add_stretch(tab, "a building", (57, 285), shortest, tallest)
  }

  tab.click("Look at Dipòsit")
  skip_to_buildings(tab)
  expect suggested(tab) == "The old town | With your heights: from 52 to 296 m, 4–14 m tall"
}
