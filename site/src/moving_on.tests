// Passing over a relay that won't do, and looking at another.
import test_tabs { css }
import ./helpers { add, finish_questions, heading, start_at, text_of }

with test_tabs

test "an obstacle that no mast clears moves the questions to the next relay" {
  tab = start_at("Can Pujol")
  tab.click("No trees")
  add(tab, "a ridge", 40, 10, 15)
  expect heading(tab) == "Any trees toward Ajuntament?"
  expect tab.count(css(".obstacle")) == 0
}

// The pines call for 22.68 sections.
test "she's told why the page moved on, and can go back and put it right" {
  tab = start_at("Can Pujol")
  add(tab, "trees", 40, 8, 11)
  add(tab, "trees", 261, 14, 20)
  expect text_of(tab, "#passed-over span")
    == "Dipòsit. Clearing the trees at 261 m would take 23 pole sections, and the most is 6."
  tab.click("Review Dipòsit")
  expect heading(tab) == "Dipòsit won’t do" and tab.count(css(".failing")) == 1
  expect text_of(tab, "#obstacles small.danger") == "7.1 m too tall, even with a 9 m mast"
  tab.click("Remove Trees at 261 m")
  expect heading(tab) == "Any trees toward Dipòsit?" and tab.count(css("#passed-over")) == 0
}

test "nearer relays that are offline are listed, nearest first" {
  expect start_at("Mas Nou").texts(css("#passed-over span")) == [
    "Mas Roig. It’s on, but has no working path to the gateway.",
    "Molí. It’s switched off.",
    "Castell. It’s on, but has no working path to the gateway.",
  ]
}

test "an offline relay can be looked at, but isn't asked about" {
  tab = start_at("Mas Nou")
  expect tab.count(css(".cigar")) == 1
  tab.click(css(".relay-farm text"))
  expect heading(tab) == "Mas Roig won’t do" and tab.count(css(".cigar")) == 0
  expect not tab.is_visible("Add trees")
  tab.click("Back to Dipòsit")
  expect heading(tab) == "Any trees toward Dipòsit?" and tab.is_visible("Add trees")
}

test "a farther relay is recommended if its mast turns out shorter" {
  tab = start_at("Can Pujol")
  finish_questions(tab)
  add(tab, "trees", 40, 8, 11)
  tab.click("Try Ajuntament for a shorter mast")
  finish_questions(tab)
  expect heading(tab) == "Yes! Join through Ajuntament"
  add(tab, "a building", 219, 9, 12)
  expect heading(tab) == "Ajuntament would work too"
  tab.click("Back to Dipòsit")
  expect heading(tab) == "Yes! Join through Dipòsit"
    and text_of(tab, "#mast > strong") == "6 m mast"
}

test "blocking a relay that she chose returns her to the advice" {
  tab = start_at("Can Pujol")
  tab.click(css(".relay-hermitage text"))
  expect heading(tab) == "Any trees toward Ermita?"
  add(tab, "trees", 20, 30, 30)
  expect heading(tab) == "Any trees toward Dipòsit?"
}

test "a roof that reaches nothing is told so" {
  tab = start_at("L’Obaga")
  expect heading(tab) == "Not from this roof, for now"
  reasons = tab.texts(css("#passed-over span"))
  expect reasons[1] == "Dipòsit. The ground itself is in the way."
  expect reasons[5] == "Ermita. It’s beyond the 2,000 m that a dish reaches."
}

test "walled in on every side, she's asked about each relay and then told no" {
  tab = start_at("Can Pujol")
  for relay in ["Dipòsit", "Ajuntament", "Escola", "Ermita", "Celler"] {
    expect heading(tab) == "Any trees toward {relay}?"
    add(tab, "trees", 20, 30, 30)
  }

  expect heading(tab) == "Not from this roof, for now" and tab.count(css("#passed-over li")) == 8
}

test "a relay that's only just blocked says by how much, and what to measure" {
  tab = start_at("Can Pujol")
  add(tab, "trees", 40, 10, 15)
  tab.click("Review Dipòsit")
  expect heading(tab) == "Dipòsit won’t do"
  expect text_of(tab, "#obstacles small") == "0.3 m too tall, even with a 9 m mast"
  expect text_of(tab, "#doubt")
    == "Worth measuring: if the top of the trees at 40 m is only 10 m up, you would need a 4.5 m mast."
}
