// The relay to turn to when the sheet's own goes down.
import test_tabs { BrowserTab, css, open_tab }
import ./helpers {
  click_each, finish_questions, heading, save_heights, skip_to_buildings, start_at, text_of,
}

with test_tabs

const no_standby = "No standby if Dipòsit goes down."

const town_hall =
  "If Dipòsit goes down: join through Ajuntament, with a 7.5 m mast, aiming at 323°."

const school = "If Dipòsit goes down: join through Escola, with a 7.5 m mast, aiming at 282°."

// The line that follows her way to the internet, and any button that offers a standby.
fn standby(tab: BrowserTab) -> List<Text> {
  tab.texts(css("#path + #standby, #path + * > #standby"))
    + tab.texts(css(".guide button")).filter(it => it.ends_with("as a standby"))
}

// Whatever the standby is, the recommendation stays as it was.
fn expect_sheet(tab: BrowserTab, expected: [Str]) {
  expect text_of(tab, ".guide h2, #mast > strong, #aim > strong")
    == "Yes! Join through Dipòsit | No mast | Aim at 69°"
  expect standby(tab).join(" | ") == expected.join(" | ")
}

fn with_one_relay() -> BrowserTab {
  tab = start_at("Can Pujol")
  tab.click("Count The Pujol pines")
  save_heights(tab, 2, 3)
  finish_questions(tab, has_trees: true)
  expect_sheet(tab, [no_standby, "Try Ajuntament as a standby"])
  tab
}

fn with_two_relays() -> BrowserTab {
  tab = with_one_relay()
  tab.click("Try Ajuntament as a standby")
  expect heading(tab) == "Any trees toward Ajuntament?" and tab.is_focused(css(".guide h2"))
  click_each(tab, ["Count The almond trees", "Save"])
  skip_to_buildings(tab, has_trees: true)
  tab.click("Back to Dipòsit")
  expect_sheet(tab, [no_standby, "Try Ajuntament as a standby"])
  tab.click("Try Ajuntament as a standby")
  expect heading(tab) == "Any buildings toward Ajuntament?"
  click_each(tab, ["Count The grain store", "Save", "No more buildings", "Back to Dipòsit"])
  expect_sheet(tab, [town_hall])
  tab
}

fn set_grain_store(tab: BrowserTab, tallest: Int) {
  click_each(tab, ["Look at Ajuntament", "Change Building from 206 to 259 m"])
  save_heights(tab, 9, tallest)
}

test "with one relay there's no standby, and the button that offers one isn't printed" {
  tab = with_one_relay()
  expect tab.is_visible(no_standby) and tab.is_visible("Try Ajuntament as a standby")
  tab.set_printing(true)
  expect tab.is_visible(no_standby) and not tab.is_visible("Try Ajuntament as a standby")
}

test "a second relay is the standby once it's finished, on a wide screen, a phone and paper" {
  tab = with_two_relays()
  for (width, is_printing) in [(1280, false), (340, false), (720, true)] {
    tab.resize(width, 800)
    tab.set_printing(is_printing)
    expect_sheet(tab, [town_hall])
    expect tab.is_visible(css("#standby")) and not tab.overflows_horizontally(css(".guide"))
  }
}

test "the shortest mast and then the nearer relay wins, as her answers and the switches change" {
  set_time_limit(120s)
  tab = with_two_relays()
  tab.click("Look at Escola")
  finish_questions(tab)
  expect text_of(tab, "#mast > strong, #aim > strong") == "7.5 m mast | Aim at 282°"
  expect standby(tab) == ["If Escola goes down: join through Dipòsit, with no mast, aiming at 69°."]
  tab.click("Back to Dipòsit")
  expect_sheet(tab, [town_hall])

  set_grain_store(tab, 13)
  expect text_of(tab, "#mast > strong") == "9 m mast"
  tab.click("Back to Dipòsit")
  expect_sheet(tab, [school])
  tab.reload()
  expect_sheet(tab, [school])

  tab.click("Power at Escola")
  expect_sheet(tab, [town_hall.replace("7.5", "9")])
  tab.click("Undo")
  expect_sheet(tab, [school])

  tab.click("Power at Escola")
  set_grain_store(tab, 14)
  expect_sheet(tab, [no_standby, "Try Ermita as a standby"])
  click_each(tab, ["Power at Ermita", "Power at Celler"])
  expect_sheet(tab, [no_standby])
}

test "the gateway has no standby, and offers none, though another relay works" {
  tab = with_two_relays()
  tab.click("Look at Ajuntament")
  expect heading(tab) == "Ajuntament would work too"
  expect standby(tab) == ["No standby if Ajuntament goes down."]
}

// Once Molí is back on, it and the two other relays near Mas Nou all hang off Dipòsit.
test "a relay whose only path is through the sheet's is neither named nor offered" {
  tab = start_at("Mas Nou")
  click_each(tab, ["Power at Molí", "Look at Molí"])
  finish_questions(tab)
  tab.click("Look at Dipòsit")
  finish_questions(tab)
  expect tab.texts(css("#relays .badge")).count(it => it.starts_with("Works")) == 2
  expect standby(tab) == [no_standby, "Try Ajuntament as a standby"]
  tab.click("Ermita – Castell")
  tab.click("Look at Dipòsit")
  expect standby(tab) == ["If Dipòsit goes down: join through Molí, with no mast, aiming at 232°."]
}

test "the standby follows what she says in another tab" {
  tab = with_one_relay()
  other = open_tab("/")
  other.click("Look at Escola")
  finish_questions(other)
  expect_sheet(tab, [school])
}

// With no mast, the link to Ajuntament would run into the grain store.
test "the standby comes with the warnings of its own sheet, on paper too, until they're counted" {
  tab = with_one_relay()
  tab.click("Try Ajuntament as a standby")
  finish_questions(tab)
  tab.click("Look at Dipòsit")
  expect_sheet(tab, [town_hall.replace("a 7.5 m mast", "no mast")])
  for is_printing in [true, false] {
    tab.set_printing(is_printing)
    expect tab.texts(css("#standby-suggestions > *")) == [
      "Check before you turn to Ajuntament. That leaves out:",
      "The almond trees On the plan: from 60 to 160 m, 5–7 m tall",
      "The grain store On the plan: from 206 to 259 m, 9–12 m tall",
    ]
    expect tab.count(css("#suggestions")) == 0
  }

  click_each(tab, ["Look at Ajuntament", "Count The almond trees", "Save"])
  click_each(tab, ["Count The grain store", "Save", "Back to Dipòsit"])
  expect_sheet(tab, [town_hall])
  expect tab.count(css("#standby-suggestions")) == 0
}

test "the standby's warnings have the heights that she gave toward a third relay" {
  tab = start_at("Cal Forner")
  skip_to_buildings(tab)
  tab.click("Count The old town")
  save_heights(tab, 13, 15)
  click_each(tab, ["No more buildings", "Look at Escola"])
  finish_questions(tab)
  tab.click("Look at Dipòsit")
  finish_questions(tab)
  tab.click("Look at Escola")
  expect standby(tab)
    == ["If Escola goes down: join through Dipòsit, with no mast, aiming at 103°."]
  expect text_of(tab, "#standby-suggestions > span")
    == "The old town With your heights: from 52 to 296 m, 13–15 m tall"
}
