// What's suggested, and what picking a suggestion does.
import test_tabs { css }
import ./helpers {
  add, click_each, corners, fill_in, finish_questions, form_figures, heading, save_heights,
  skip_to_buildings, start_at, suggested, text_of,
}

with test_tabs

test "a suggestion fills in the form, and counts only once it's saved" {
  tab = start_at("Can Pujol")
  expect text_of(tab, "#suggestions small") == "On the plan: from 92 to 261 m, 14–20 m tall"
  expect text_of(tab, "#caption") == "So far, clear with no mast"
  tab.click("Count The Pujol pines")
  expect tab.value("Distance") == "92" and tab.value("Other edge") == "261"
  expect tab.value("Other estimate") == "20"
  expect text_of(tab, "#effect") == "Not clear, even with a 9 m mast."
  expect corners(tab, ".footprint") == [(1766.0, 1327.0), (1924.0, 1267.0)]
  tab.click("Save")
  expect heading(tab) == "Any trees toward Ajuntament?"
  expect text_of(tab, "#suggestions strong") == "The almond trees"
}

test "a recommendation warns of what the plan shows and she left out" {
  tab = start_at("Cal Forner")
  finish_questions(tab)
  expect text_of(tab, "#suggestions strong") == "The old town"
  click_each(tab, ["Count The old town", "Save"])
  expect text_of(tab, "#mast > strong") == "4.5 m mast" and tab.count(css("#suggestions")) == 0
}

test "one low tree doesn't silence the warning about a whole wood" {
  tab = start_at("Can Pujol")
  click_each(tab, ["Add trees", "Save"])
  expect text_of(tab, "#obstacles span") == "Trees at 121 m, 5–8 m tall"
  expect heading(tab) == "Any trees toward Dipòsit?"
  expect text_of(tab, "#suggestions strong") == "The Pujol pines"
  finish_questions(tab, has_trees: true)
  expect heading(tab) == "Yes! Join through Dipòsit"
  expect text_of(tab, "#mast > strong") == "1.5 m mast"
  expect suggested(tab) == "The Pujol pines | On the plan: from 92 to 261 m, 14–20 m tall"
}

// The old town calls for 3 sections. Her building calls for none at 250 m, and for 3 at 100 m.
test "something else in the same place removes a warning only if it needs as tall a mast" {
  tab = start_at("Cal Forner")
  skip_to_buildings(tab)
  add(tab, "a building", 250, 8, 12)
  tab.click("No more buildings")
  expect heading(tab) == "Yes! Join through Ajuntament"
  expect text_of(tab, "#mast > strong") == "No mast"
  expect suggested(tab) == "The old town | On the plan: from 57 to 285 m, 8–12 m tall"
  tab.click("Change Building at 250 m")
  tab.type("Distance", "100")
  tab.click("Save")
  expect text_of(tab, "#mast > strong") == "4.5 m mast" and tab.count(css("#suggestions")) == 0
}

test "a suggestion that she has corrected goes, for as long as the correction stands" {
  tab = start_at("Can Pujol")
  tab.click("Count The Pujol pines")
  save_heights(tab, 8, 10)
  finish_questions(tab, has_trees: true)
  expect heading(tab) == "Yes! Join through Dipòsit"
  expect tab.count(css("#suggestions")) == 0
  tab.click("Remove Trees from 92 to 261 m")
  expect suggested(tab) == "The Pujol pines | On the plan: from 92 to 261 m, 14–20 m tall"
}

test "a low tree doesn't silence what she saw toward another relay" {
  tab = start_at("Can Pujol")
  add(tab, "trees", 20, 30, 30)
  add(tab, "trees", 20, 30, 30)
  add(tab, "trees", 25, 2, 3)
  finish_questions(tab, has_trees: true)
  expect heading(tab) == "Yes! Join through Escola"
  expect text_of(tab, "#mast > strong") == "7.5 m mast"
  expect suggested(tab) == "The trees toward Ajuntament | From your answers: at 15 m, 30 m tall"
  tab.click("Count The trees toward Ajuntament")
  expect tab.value("Distance") == "15" and tab.value("Other edge") == "15"
}

test "of two lots of trees at one distance, only the taller is suggested" {
  tab = start_at("Can Pujol")
  for (shortest, tallest) in each([(2, 3), (25, 30)], [(25, 30), (2, 3)]) {
    tab.click("Look at Ajuntament")
    add(tab, "trees", 20, shortest, tallest)
  }

  tab.click("Look at Escola")
  expect text_of(tab, "#suggestions small") == "From your answers: at 15 m, 25–30 m tall"
}

test "a suggested point opens with both edges, so a new distance makes it a stretch" {
  tab = start_at("Can Pujol")
  tab.click("Look at Ajuntament")
  add(tab, "trees", 20, 25, 30)
  click_each(tab, ["Look at Escola", "Count The trees toward Ajuntament"])
  expect form_figures(tab) == ["15", "15", "25", "30"]
  fill_in(tab, 10, 2, 3)
  tab.click("Save")
  expect text_of(tab, "#obstacles span") == "Trees from 10 to 15 m, 2–3 m tall"
  expect text_of(tab, "#suggestions small") == "From your answers: at 15 m, 25–30 m tall"
}
