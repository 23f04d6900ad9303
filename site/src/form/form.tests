// The form as a whole: what it says, and what opens and closes it.
import test_tabs { css }
import ../helpers { click_each, fill_in, form_figures, heading, start_at, text_of }

with test_tabs

test "the side view follows the form, and Cancel or Escape leaves nothing behind" {
  tab = start_at("Can Pujol")
  tab.click("Add trees")
  fill_in(tab, 40, 8, 11)
  expect text_of(tab, "#effect") == "So far, clear with a 6 m mast."
  expect tab.count(css(".obstacle")) == 1
  if each(true, false) { tab.click("Cancel") } else { tab.press("escape") }
  expect tab.count(css(".obstacle")) == 0 and tab.is_visible("No trees")
}

test "a form opens afresh, whatever was left in the last one" {
  tab = start_at("Can Pujol")
  tab.click("Add trees")
  for field in ["Distance", "Other edge", "One estimate"] { tab.type(field, "30,5") }
  tab.type("Other estimate", "60")
  click_each(tab, each(["Cancel", "Look at Dipòsit"], ["Look at Escola", "Look at Dipòsit"]))
  tab.click("Add trees")
  expect form_figures(tab) == ["121", "", "5", "8"] and tab.attribute("Maximum", "max") == "40"
  tab.click("Save")
  expect text_of(tab, "#obstacles span") == "Trees at 121 m, 5–8 m tall"
}

test "the sliders and the fields keep in step" {
  tab = start_at("Can Pujol")
  tab.click("Add trees")
  fill_in(tab, 40, 8, 11)
  expect tab.value("Distance along the line") == "40" and tab.value("Maximum") == "11"
  tab.type("Distance along the line", "55")
  tab.type("Maximum", "12")
  tab.type("Minimum", "6")
  tab.click("Save")
  expect text_of(tab, "#obstacles span") == "Trees at 55 m, 6–12 m tall"
}

test "the form asks for the first figure that's refused, and saves one that blocks the link" {
  tab = start_at("Can Pujol")
  tab.click("Add trees")
  tab.type("Distance", "364")
  tab.type("Other edge", "0")
  tab.type("Other estimate", "201")
  for (field, figure, request) in [
    ("Distance", "40", "Give a distance from 1 to 363 m, which is just short of the relay."),
    ("Other edge", "", "Give the other edge in whole meters, from 1 to 363 m, or leave it empty."),
    (
      "Other estimate",
      "200",
      "Give both heights in whole meters, from 1 to 200. If in doubt, round up.",
    ),
  ] {
    expect text_of(tab, "#effect") == request and tab.is_disabled("Save")
    tab.type(field, figure)
  }

  expect text_of(tab, "#effect") == "Not clear, even with a 9 m mast." and tab.is_enabled("Save")
}

test "a half-filled form outlasts an outage elsewhere, but not its own relay's" {
  tab = start_at("Mas Nou")
  tab.click("Add trees")
  tab.type("Distance", "77")
  tab.click("Power at Molí")
  expect heading(tab) == "Trees toward Dipòsit" and tab.value("Distance") == "77"
  tab.click("Power at Dipòsit")
  expect heading(tab) == "Any trees toward Ajuntament?"
}

test "looking at another relay closes the form, so nothing is saved on the wrong line" {
  tab = start_at("Can Pujol")
  click_each(tab, ["Add trees", "Look at Escola"])
  expect heading(tab) == "Any trees toward Escola?" and tab.count(css(".obstacle")) == 0
}

test "an obstacle counts toward the relay that she was asked about, though the advice has moved on" {
  tab = start_at("Mas Nou")
  tab.click("Add trees")
  fill_in(tab, 77, 3, 4)
  click_each(tab, ["Power at Molí", "Save"])
  expect heading(tab) == "Any trees toward Dipòsit?"
  expect text_of(tab, "#obstacles span") == "Trees at 77 m, 3–4 m tall"
  tab.click("Back to Mas Roig")
  expect heading(tab) == "Any trees toward Mas Roig?" and tab.count(css("#obstacles")) == 0
}
