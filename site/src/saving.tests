import test_tabs { css, open_tab }
import ./helpers { add, click_each, heading, start_at, suggested, text_of }

with test_tabs

test "the roof, the answers and the outages are there after a reload" {
  tab = start_at("Can Pujol")
  add(tab, "trees", 40, 8, 11)
  click_each(tab, ["No more trees", "Power at Escola"])
  tab.reload()
  expect heading(tab) == "Any ridges toward Dipòsit?" and not tab.is_checked("Power at Escola")
  expect text_of(tab, "#obstacles span") == "Trees at 40 m, 8–11 m tall"
}

test "Undo brings back the answers that a move or a fresh start cleared" {
  tab = start_at("Can Pujol")
  add(tab, "trees", 40, 8, 11)
  tab.click("Change roof")
  tab.click(each("Mas Nou", "Start over"))
  expect tab.count(css(".obstacle")) == 0
  tab.click("Undo")
  expect text_of(tab, "#caption") == "So far, clear with a 6 m mast"
}

test "Undo waits for the form to close, and stops at the beginning" {
  tab = start_at("Can Pujol")
  tab.click("Add trees")
  expect tab.is_disabled("Undo")
  click_each(tab, ["Cancel", "Undo"])
  expect heading(tab) == "Where is your roof?" and tab.count(css(".obstacle")) == 0
  expect tab.is_disabled("Undo") and tab.is_disabled("Start over")
}

test "moving the roof in another tab closes this one's form" {
  tab = start_at("Can Pujol")
  tab.click("Add trees")
  click_each(open_tab("/"), ["Change roof", "Cal Forner", "This is my roof"])
  expect heading(tab) == "Any trees toward Ajuntament?" and tab.is_disabled("Undo")
}

test "a saved obstacle that's off its line makes the page start afresh" {
  tab = start_at("Can Pujol")
  add(tab, "trees", 40, 8, 11)
  saved = tab.stored(:local, "notebook") else ""
  (good, bad) = each(
    (`"distance":40`, `"distance":400`),
    (`"depth":0`, `"depth":324`),
    (`"depth":0`, `"depth":-1`),
    (`"depth":0`, `"depth":9223372036854775807`),
  )
  tab.store(:local, "notebook", saved.replace(good, bad))
  tab.reload()
  expect heading(tab) == "Where is your roof?"
}

test "the page works though nothing can be saved" {
  tab = open_tab("/")
  tab.set_storage_full(true)
  click_each(tab, ["This is my roof", "No trees"])
  expect heading(tab) == "Any ridges toward Dipòsit?"
}

test "nothing that's clicked or typed at random makes it panic" {
  set_time_limit(120s)
  tab = start_at(each("Can Pujol", "Mas Nou"))
  tab.run_random_steps(60)
}

test "answers given in two tabs by turns are all kept" {
  (one, other) = (start_at("Can Pujol"), open_tab("/"))
  add(one, "trees", 40, 8, 11)
  add(other, "trees", 200, 9, 9)
  one.click("No more trees")
  for tab in [one, other] {
    expect heading(tab) == "Any ridges toward Dipòsit?"
    expect text_of(tab, "#obstacles span")
      == "Trees at 40 m, 8–11 m tall | Trees at 200 m, 9 m tall"
  }
}

test "a tab that slept through another's answers doesn't save over them" {
  (tab, other) = (start_at("Can Pujol"), open_tab("/", browser: "other"))
  other.click("This is my roof")
  add(other, "trees", 40, 8, 11)
  tab.store(:local, "notebook", other.stored(:local, "notebook"), is_heard: false)
  tab.click("No trees")
  tab.reload()
  expect text_of(tab, "#obstacles span") == "Trees at 40 m, 8–11 m tall"
}

test "Undo, pressed over a typing mistake, doesn't take away the trees that she saved before" {
  tab = start_at("Can Pujol")
  add(tab, "trees", 40, 8, 11)
  tab.click("Add trees")
  tab.type("Distance", "500")
  if tab.is_enabled("Undo") { tab.click("Undo") }
  if tab.is_visible("Cancel") { tab.click("Cancel") }
  expect text_of(tab, "#obstacles span") == "Trees at 40 m, 8–11 m tall"
}

test "while a form hides her answers, no press loses one beyond the reach of Undo" {
  set_time_limit(120s)
  tab = start_at("Can Pujol")
  add(tab, "trees", 40, 8, 11)
  tab.click(each("Add trees", "Change Trees at 40 m", "Count The Pujol pines"))
  control = each("Undo", "Start over", "Look at Escola", "Power at Dipòsit", "Escola – Celler")
  before = tab.stored(:local, "notebook")
  if tab.is_enabled(control) { tab.click(control) }
  if tab.is_visible("Cancel") { tab.click("Cancel") }
  if tab.stored(:local, "notebook") != before { tab.click("Undo") }
  expect tab.stored(:local, "notebook") == before
}

// As the page saved it before an obstacle counted on other lines, or a switch was named.
test "answers that an earlier version saved still load" {
  trees = `{"kind":"trees","distance":100,"shortest":10,"tallest":12}`
  answered = ["trees", "ridge", "building"].map(it => "\{\"toward\":\"mill\",\"kind\":\"{it}\"}")
  tab = open_tab("/")
  tab.store(
    :local,
    "notebook",
    `{"survey":{"roof":{"spot":{"x":1010,"y":1000},"height":800},`
      + `"sightings":[{"toward":"town_hall","obstacle":`
      + trees
      + `}],`
      + `"answered":[`
      + answered.join(",")
      + `]},`
      + `"outages":{"relays":[],"links":["hermitage_castle"]},"is_placed":true}`,
  )
  tab.reload()
  expect heading(tab) == "Yes! Join through Molí"
  expect text_of(tab, "#tried, #mast > strong")
    == "Worked out with changes that you tried: Molí on. | 7.5 m mast"
}

// As the page saved it before there were stretches, when this corrected the pines.
test "an answer that was saved before there were stretches loads as a point" {
  tab = open_tab("/")
  tab.store(
    :local,
    "notebook",
    `{"survey":{"roof":{"spot":{"x":1680,"y":1360},"height":700},`
      + `"sightings":[{"toward":"water_tower",`
      + `"obstacle":{"kind":"trees","distance":261,"shortest":8,"tallest":10}}],`
      + `"answered":[{"toward":"water_tower","kind":"trees"},`
      + `{"toward":"water_tower","kind":"ridge"},{"toward":"water_tower","kind":"building"}]},`
      + `"outages":{"relays":["mill"],"links":["hermitage_castle"]},"is_placed":true}`,
  )
  tab.reload()
  expect text_of(tab, "#mast > strong, #obstacles span") == "No mast | Trees at 261 m, 8–10 m tall"
  expect suggested(tab) == "The Pujol pines | On the plan: from 92 to 261 m, 14–20 m tall"
}
