// The three questions about a relay.
import test_tabs { css }
import ./helpers { heading, skip_to_buildings, start_at, text_of }

with test_tabs

test "three questions lead to a recommendation" {
  tab = start_at("Can Pujol")
  expect text_of(tab, "#look") == "Face east, at 69°. The relay is 364 m away, on the water tower."
  for kind in ["trees", "ridges", "buildings"] {
    expect heading(tab) == "Any {kind} toward Dipòsit?" and tab.is_focused(css(".guide h2"))
    tab.click("No {kind}")
  }

  expect heading(tab) == "Yes! Join through Dipòsit"
}

test "Back asks the last question again" {
  tab = start_at("Can Pujol")
  skip_to_buildings(tab)
  tab.click("Back")
  expect heading(tab) == "Any ridges toward Dipòsit?"
}
