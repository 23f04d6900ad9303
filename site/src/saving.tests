// What the browser keeps, and how it's read back.
import test_tabs { open_tab }
import ./helpers { add, click_each, heading, start_at, suggested, text_of }

with test_tabs

test "the roof, the answers and the outages are there after a reload" {
  tab = start_at("Can Pujol")
  add(tab, "trees", 40, 8, 11)
  click_each(tab, ["No more trees", "Power at Escola"])
  tab.reload()
  expect heading(tab) == "Any ridges toward Dipòsit?" and not tab.is_checked("Power at Escola")
  expect text_of(tab, "#obstacles span") == "Trees at 40 m, 8–11 m tall"
}

test "a saved obstacle that's off its line makes the page start afresh" {
  tab = start_at("Can Pujol")
  add(tab, "trees", 40, 8, 11)
  saved = tab.stored(:local, "notebook") else ""
  (good, bad) = each(
    (`"distance":40`, `"distance":400`),
    (`"depth":0`, `"depth":324`),
    (`"depth":0`, `"depth":-1`),
    (`"depth":0`, `"depth":9223372036854775807`),
  )
  tab.store(:local, "notebook", saved.replace(good, bad))
  tab.reload()
  expect heading(tab) == "Where is your roof?"
}

test "the page works though nothing can be saved" {
  tab = open_tab("/")
  tab.set_storage_full(true)
  click_each(tab, ["This is my roof", "No trees"])
  expect heading(tab) == "Any ridges toward Dipòsit?"
}

// As the page saved it before an obstacle counted on other lines, or a switch was named.
test "answers that an earlier version saved still load" {
  trees = `{"kind":"trees","distance":100,"shortest":10,"tallest":12}`
  answered = ["trees", "ridge", "building"].map(it => "\{\"toward\":\"mill\",\"kind\":\"{it}\"}")
  tab = open_tab("/")
  tab.store(
    :local,
    "notebook",
    `{"survey":{"roof":{"spot":{"x":1010,"y":1000},"height":800},`
      + `"sightings":[{"toward":"town_hall","obstacle":`
      + trees
      + `}],`
      + `"answered":[`
      + answered.join(",")
      + `]},`
      + `"outages":{"relays":[],"links":["hermitage_castle"]},"is_placed":true}`,
  )
  tab.reload()
  expect heading(tab) == "Yes! Join through Molí"
  expect text_of(tab, "#tried, #mast > strong")
    == "Worked out with changes that you tried: Molí on. | 7.5 m mast"
}

// As the page saved it before there were stretches, when this corrected the pines.
test "an answer that was saved before there were stretches loads as a point" {
  tab = open_tab("/")
  tab.store(
    :local,
    "notebook",
    `{"survey":{"roof":{"spot":{"x":1680,"y":1360},"height":700},`
      + `"sightings":[{"toward":"water_tower",`
      + `"obstacle":{"kind":"trees","distance":261,"shortest":8,"tallest":10}}],`
      + `"answered":[{"toward":"water_tower","kind":"trees"},`
      + `{"toward":"water_tower","kind":"ridge"},{"toward":"water_tower","kind":"building"}]},`
      + `"outages":{"relays":["mill"],"links":["hermitage_castle"]},"is_placed":true}`,
  )
  tab.reload()
  expect text_of(tab, "#mast > strong, #obstacles span") == "No mast | Trees at 261 m, 8–10 m tall"
  expect suggested(tab) == "The Pujol pines | On the plan: from 92 to 261 m, 14–20 m tall"
}
