// The sheet for a link that works.
// The figures here were worked out apart from the page, with the textbook's formula in floats.
import test_tabs { BrowserTab, css }
import ./helpers {
  add, finish_questions, heading, save_heights, skip_to_buildings, start_at, text_of,
}

with test_tabs

// The pines block the water tower. Toward the town hall, the grain store calls for 4.31 sections at
// 12 m, and 0.75 at 9 m.
fn past_the_pines() -> BrowserTab {
  tab = start_at("Can Pujol")
  add(tab, "trees", 261, 14, 20)
  skip_to_buildings(tab)
  add(tab, "a building", 219, 9, 12)
  tab.click("No more buildings")
  tab
}

test "the recommendation gives the mast, the bearing and the tilt" {
  tab = past_the_pines()
  expect heading(tab) == "Yes! Join through Ajuntament"
  expect text_of(tab, "#mast > strong, #mast > span")
    == "7.5 m mast | 5 sections of 1.5 m | Dish 14.5 m above ground"
  expect text_of(tab, "#aim > strong, #aim > span")
    == "Aim at 323° | Mestral, to the northwest | Tilt 1.1° down"
  expect text_of(tab, "#obstacles small") == "Clear by 0.5 m"
  expect text_of(tab, "#caption") == "Clear with a 7.5 m mast"
  expect tab.texts(css("#relays .badge"))[..2] == ["Blocked", "Works with a 7.5 m mast"]
}

test "the close-ups agree with the figures" {
  tab = past_the_pines()
  expect tab.count(css("#mast .section")) == 5
  expect tab.attribute(css("#dish"), "transform") == "translate(75 30) rotate(1.1)"
  expect tab.attribute(css("#needle"), "transform") == "rotate(323)"
}

test "measuring a doubtful obstacle gives the mast that was promised" {
  tab = past_the_pines()
  expect text_of(tab, "#doubt")
    == "Worth measuring: if the top of the building at 219 m is only 9 m up, you would need a 1.5 m mast."
  tab.click("Change Building at 219 m")
  tab.type("Other estimate", "9")
  tab.click("Save")
  expect text_of(tab, "#mast > strong") == "1.5 m mast" and tab.count(css("#doubt")) == 0
}

test "a clear line needs only a bracket, until she remembers a tree" {
  tab = start_at("Can Pujol")
  finish_questions(tab)
  expect text_of(tab, "#mast > strong") == "No mast" and tab.count(css("#mast .section")) == 0
  expect tab.is_visible("Tilt 3.4° up")
  expect text_of(tab, "#path")
    == "Your way to the internet: your roof → Dipòsit → Ajuntament, the gateway"
  add(tab, "trees", 40, 8, 11)
  expect text_of(tab, "#mast > strong") == "6 m mast"
}

// This is README.md's example.
test "a fresh page leads to a sheet, with a tip on what to measure" {
  tab = start_at("Can Pujol")
  tab.click("Count The Pujol pines")
  save_heights(tab, 8, 10)
  finish_questions(tab, has_trees: true)
  expect heading(tab) == "Yes! Join through Dipòsit"
  expect text_of(tab, "#mast > strong, #mast > span")
    == "4.5 m mast | 3 sections of 1.5 m | Dish 11.5 m above ground"
  expect text_of(tab, "#aim > strong") == "Aim at 69°" and tab.is_visible("Tilt 2.7° up")
  expect text_of(tab, "#doubt")
    == "Worth measuring: if the top of the trees from 92 to 261 m is only 8 m up, you would need a 1.5 m mast."
}
