// An obstacle counts on every line that passes within 2 m of it.
import random
import test_tabs { BrowserTab, css, open_tab }
import ./helpers {
  add, add_stretch, click_each, finish_questions, heading, saved_notebook, skip_to_buildings,
  start_at, suggested, text_of,
}

with test_tabs

// From Cal Forner, the trees are 7 cm from the line to Molí.
fn with_trees_toward_the_town_hall(shortest: Int, tallest: Int) -> BrowserTab {
  tab = start_at("Cal Forner")
  tab.click("Power at Molí")
  add(tab, "trees", 100, shortest, tallest)
  tab
}

test "trees that she stated toward one relay count toward another behind it" {
  tab = with_trees_toward_the_town_hall(10, 12)
  tab.click("Look at Molí")
  expect heading(tab) == "Any trees toward Molí?"
  expect text_of(tab, "#obstacles span") == "Trees at 100 m, 10–12 m tall"
  expect text_of(tab, "#obstacles .origin") == "Stated toward Ajuntament, at 100 m"
  expect text_of(tab, ".obstacle text") == "10–12 m" and tab.count(css(".footprint")) == 1
  expect not tab.has_text(css(".guide"), "From your answers")
  finish_questions(tab, has_trees: true)
  expect heading(tab) == "Yes! Join through Molí"
  expect text_of(tab, "#mast > strong") == "7.5 m mast"
  expect text_of(tab, "#obstacles small") == "Clear by 0.7 m"
  expect suggested(tab) == "The old town | On the plan: from 57 to 285 m, 8–12 m tall"
}

// Those of Ajuntament and Molí, which are the nearest relay and the seventh.
fn verdicts(tab: BrowserTab) -> List<Text> {
  badges = tab.texts(css("#relays .badge"))
  [badges[0], badges[6]]
}

test "one answer blocks both relays, and removing it from the other's list frees both" {
  tab = with_trees_toward_the_town_hall(30, 30)
  expect verdicts(tab) == ["Blocked", "Blocked"] and heading(tab) == "Any trees toward Escola?"
  click_each(tab, ["Look at Molí", "Remove Trees at 100 m"])
  expect verdicts(tab) == ["Worth a look", "Worth a look"]
  for relay in ["Molí", "Ajuntament"] {
    tab.click("Look at {relay}")
    expect heading(tab) == "Any trees toward {relay}?" and tab.count(css("#obstacles")) == 0
  }

  tab.click("Undo")
  expect verdicts(tab) == ["Blocked", "Blocked"]
}

// At 3 m they're 1.95 m from the line to Escola, and at 4 m they're 2.61 m from it.
test "trees count up to 2 m from a line, and are only suggested once they're moved beyond that" {
  tab = start_at("Can Pujol")
  tab.click("Look at Ajuntament")
  add(tab, "trees", 3, 12, 15)
  tab.click("Look at Escola")
  finish_questions(tab, has_trees: true)
  expect heading(tab) == "Yes! Join through Escola"
  expect text_of(tab, "#mast > strong") == "9 m mast"
  expect text_of(tab, "#obstacles span") == "Trees at 2 m, 12–15 m tall"
  click_each(tab, ["Look at Ajuntament", "Change Trees at 3 m"])
  tab.type("Distance", "4")
  click_each(tab, ["Save", "Look at Escola"])
  expect text_of(tab, "#mast > strong") == "7.5 m mast" and tab.count(css("#obstacles")) == 0
  expect suggested(tab) == "The trees toward Ajuntament | From your answers: at 3 m, 12–15 m tall"
}

test "an obstacle still counts, and can be removed, while its own relay is off" {
  tab = start_at("Cal Forner")
  click_each(tab, ["Power at Molí", "Look at Molí"])
  add(tab, "trees", 100, 10, 12)
  tab.click("Power at Molí")
  finish_questions(tab, has_trees: true)
  expect heading(tab) == "Yes! Join through Ajuntament"
  expect text_of(tab, "#mast > strong, #obstacles .origin")
    == "4.5 m mast | Stated toward Molí, at 100 m"
  tab.click("Remove Trees at 100 m")
  expect text_of(tab, "#mast > strong") == "No mast"
}

test "the same trees, stated toward both relays, are two answers and are drawn once" {
  tab = with_trees_toward_the_town_hall(10, 12)
  tab.click("Look at Molí")
  add(tab, "trees", 100, 10, 12)
  expect tab.count(css("#obstacles li")) == 2 and tab.count(css(".obstacle")) == 1

  // She's changing Molí's when another tab removes it, which leaves Ajuntament's on this line.
  tab.click("Change Trees at 100 m")
  other = open_tab("/")
  other.click("Look at Molí")
  other.click(css("#obstacles li:last-child button:last-of-type"))
  tab.type("Distance", "120")
  tab.click("Save")
  expect text_of(tab, "#obstacles span, #obstacles .origin")
    == "Trees at 100 m, 10–12 m tall | Stated toward Ajuntament, at 100 m | Trees at 120 m, 10–12 m tall"
}

test "a tree by the roof costs nothing toward a relay that lies the other way" {
  tab = start_at("Can Pujol")
  add(tab, "trees", 2, 10, 12)
  expect text_of(tab, "#caption") == "So far, clear with a 6 m mast"
  tab.click("Look at Ajuntament")
  expect text_of(tab, "#caption") == "So far, clear with no mast"
  expect tab.count(css("#obstacles")) == 0
    and text_of(tab, "#suggestions strong") == "The almond trees"
}

test "a stretch counts on another line as far as it's within 2 m, and the rest is suggested" {
  tab = start_at("Cal Forner")
  tab.click("Power at Molí")
  add_stretch(tab, "trees", (3, 40), 10, 12)
  tab.click("Look at Molí")
  expect text_of(tab, "#obstacles span, #obstacles .origin")
    == "Trees from 3 to 40 m, 10–12 m tall | Stated toward Ajuntament, from 3 to 40 m"
  expect not tab.has_text(css(".guide"), "From your answers")
  tab.click("Look at Dipòsit")
  expect text_of(tab, "#obstacles span") == "Trees from 3 to 6 m, 10–12 m tall"
  expect text_of(tab, "#caption") == "So far, clear with a 4.5 m mast"
  expect text_of(tab, "#suggestions small") == "From your answers: from 7 to 38 m, 10–12 m tall"
  tab.click("Count The trees toward Ajuntament")
  expect tab.value("Distance") == "7" and tab.value("Other edge") == "38"
  tab.click("Save")
  expect text_of(tab, "#caption") == "So far, clear with a 6 m mast"
    and tab.count(css("#suggestions")) == 0
}

test "a house next door counts toward a relay 50° away, and not toward one 106° away" {
  tab = start_at("Can Pujol")
  skip_to_buildings(tab)
  add_stretch(tab, "a building", (1, 10), 10, 12)
  expect text_of(tab, "#caption") == "So far, clear with a 6 m mast"
  tab.click("Look at Ajuntament")
  skip_to_buildings(tab)
  expect tab.count(css("#obstacles")) == 0
    and text_of(tab, "#suggestions strong") == "The grain store"
  expect text_of(tab, "#caption") == "So far, clear with no mast"
  click_each(tab, ["Ermita – Castell", "Look at Castell"])
  expect text_of(tab, "#obstacles span") == "Building at 1 m, 10–12 m tall"
  expect text_of(tab, "#caption") == "So far, clear with a 6 m mast"
}

const removes_all = "Removing it here removes all of it there too."

test "a row on another relay's list says all that removing it takes away" {
  set_time_limit(120s)
  tab = start_at("Cal Forner")
  add_stretch(tab, "trees", (1, 50), 10, 12)
  finish_questions(tab, has_trees: true)
  expect text_of(tab, "#mast > strong") == "6 m mast"
  expect text_of(tab, "#obstacles span") == "Trees from 1 to 50 m, 10–12 m tall"
  expect not tab.has_text(css("#obstacles"), "Stated toward") and not tab.is_visible(removes_all)
  expect tab.attribute("Remove Trees from 1 to 50 m", "aria-describedby") is none

  tab.click("Look at Ermita")
  expect text_of(tab, "#obstacles span") == "Trees at 1 m, 10–12 m tall"
  expect text_of(tab, ".origin") == "Stated toward Ajuntament, from 1 to 50 m"
    and tab.is_visible(removes_all)
  expect description(tab, "Remove Trees at 1 m")
    == "Stated toward Ajuntament, from 1 to 50 m {removes_all}"

  click_each(tab, ["Remove Trees at 1 m", "Look at Ajuntament"])
  expect text_of(tab, "#mast > strong") == "No mast" and tab.count(css("#obstacles")) == 0
  tab.click("Undo")
  expect text_of(tab, "#mast > strong") == "6 m mast"
}

// What a screen reader says after a button's name.
fn description(tab: BrowserTab, button: Str) -> Text {
  ids = tab.attribute(button, "aria-describedby") else ""
  ids.words().list().map(id => text_of(tab, "#{id}")).join(" ")
}

test "a point's row gives its own place too, and only the screen speaks of removing it" {
  tab = start_at("Cal Forner")
  add(tab, "trees", 100, 5, 8)
  click_each(tab, ["Power at Molí", "Look at Molí"])
  expect text_of(tab, "#obstacles span") == "Trees at 100 m, 5–8 m tall"
  expect text_of(tab, ".origin") == "Stated toward Ajuntament, at 100 m"
    and tab.is_visible(removes_all)
  tab.set_printing(true)
  expect text_of(tab, ".origin") == "Stated toward Ajuntament, at 100 m"
    and not tab.is_visible(removes_all)
}

// Answers that start by the roof count on several lines, and mostly with other edges there.
test "whichever row she removes, on whichever list, she could read there all that went" {
  set_time_limit(120s)
  var rng = random.new(each(0..4)), cut_short = 0
  relays = ["Ajuntament", "Dipòsit", "Escola", "Ermita"]
  tab = start_at("Cal Forner")
  for relay in relays {
    near = 1 + rng.below(3)
    tab.click("Look at {relay}")
    add_stretch(tab, "trees", (near, near + 20 * rng.below(3)), 1, 1 + rng.below(5))
  }

  given = saved_notebook(tab).survey.answers
  for relay in relays {
    tab.click("Look at {relay}")
    for i, row in tab.texts(css("#obstacles li")) {
      tab.click(css("#obstacles li:nth-child({i + 1}) button:last-of-type"))
      left = saved_notebook(tab).survey.answers
      [gone] = given.filter(it => not left.has(it)) else panic("just one answer should go")
      (near, far) = (gone.obstacle.distance, gone.obstacle.far_edge())
      place: Text = if near == far { "at {near} m" } else { "from {near} to {far} m" }
      if gone.toward.label == relay {
        expect row.starts_with("Trees {place},") and not row.contains(removes_all)
      } else {
        expect row.contains("Stated toward {gone.toward.label}, {place} {removes_all}")
        if not row.starts_with("Trees {place},") { cut_short += 1 }
      }

      click_each(tab, ["Undo", "Look at {relay}"])
    }
  }

  expect cut_short > 0
}
