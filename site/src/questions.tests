import test_tabs { css }
import ./helpers { click_each, heading, point_on_plan, skip_to_buildings, start_at, text_of }

with test_tabs

test "three questions lead to a recommendation" {
  tab = start_at("Can Pujol")
  expect text_of(tab, "#look") == "Face east, at 69°. The relay is 364 m away, on the water tower."
  for kind in ["trees", "ridges", "buildings"] {
    expect heading(tab) == "Any {kind} toward Dipòsit?" and tab.is_focused(css(".guide h2"))
    tab.click("No {kind}")
  }

  expect heading(tab) == "Yes! Join through Dipòsit"
}

test "a double click answers only one question" {
  tab = start_at("Can Pujol")
  tab.double_click("No trees")
  expect heading(tab) == "Any ridges toward Dipòsit?"
}

test "Back asks the last question again" {
  tab = start_at("Can Pujol")
  skip_to_buildings(tab)
  tab.click("Back")
  expect heading(tab) == "Any ridges toward Dipòsit?"
}

test "the roof can't be knocked out of place during the questions" {
  tab = start_at("Can Pujol")
  tab.press_in(css("#pin"), "left")
  point_on_plan(tab, 1680.0, 1360.0)
  tab.pointer_down()
  point_on_plan(tab, 900.0, 500.0)
  tab.pointer_up()
  expect tab.attribute(css("#pin"), "transform") == "translate(1680 1360)"
}

test "the answers outlast a change of height, but not a move" {
  tab = start_at("Can Pujol")
  click_each(tab, ["No trees", "Change roof"])
  tab.type("Roof height", "900")
  tab.click("This is my roof")
  expect heading(tab) == "Any ridges toward Dipòsit?"
  tab.click("Change roof")
  tab.press_in(css("#pin"), "left")
  tab.click("This is my roof")
  expect heading(tab) == "Any trees toward Dipòsit?"
}

test "a roof that reaches nothing is told so" {
  tab = start_at("L’Obaga")
  expect heading(tab) == "Not from this roof, for now"
  reasons = tab.texts(css("#passed-over span"))
  expect reasons[1] == "Dipòsit. The ground itself is in the way."
  expect reasons[5] == "Ermita. It’s beyond the 2,000 m that a dish reaches."
}
