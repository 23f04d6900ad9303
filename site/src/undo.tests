// What Undo takes back, and when it's off.
import test_tabs { css }
import ./helpers { add, click_each, heading, start_at, text_of }

with test_tabs

test "Undo brings back the answers that a move or a fresh start cleared" {
  tab = start_at("Can Pujol")
  add(tab, "trees", 40, 8, 11)
  tab.click("Change roof")
  tab.click(each("Mas Nou", "Start over"))
  expect tab.count(css(".obstacle")) == 0
  tab.click("Undo")
  expect text_of(tab, "#caption") == "So far, clear with a 6 m mast"
}

test "Undo waits for the form to close, and stops at the beginning" {
  tab = start_at("Can Pujol")
  tab.click("Add trees")
  expect tab.is_disabled("Undo")
  click_each(tab, ["Cancel", "Undo"])
  expect heading(tab) == "Where is your roof?" and tab.count(css(".obstacle")) == 0
  expect tab.is_disabled("Undo") and tab.is_disabled("Start over")
}

test "Undo, pressed over a typing mistake, doesn't take away the trees that she saved before" {
  tab = start_at("Can Pujol")
  add(tab, "trees", 40, 8, 11)
  tab.click("Add trees")
  tab.type("Distance", "500")
  if tab.is_enabled("Undo") { tab.click("Undo") }
  if tab.is_visible("Cancel") { tab.click("Cancel") }
  expect text_of(tab, "#obstacles span") == "Trees at 40 m, 8–11 m tall"
}

test "while a form hides her answers, no press loses one beyond the reach of Undo" {
  set_time_limit(120s)
  tab = start_at("Can Pujol")
  add(tab, "trees", 40, 8, 11)
  tab.click(each("Add trees", "Change Trees at 40 m", "Count The Pujol pines"))
  control = each("Undo", "Start over", "Look at Escola", "Power at Dipòsit", "Escola – Celler")
  before = tab.stored(:local, "notebook")
  if tab.is_enabled(control) { tab.click(control) }
  if tab.is_visible("Cancel") { tab.click("Cancel") }
  if tab.stored(:local, "notebook") != before { tab.click("Undo") }
  expect tab.stored(:local, "notebook") == before
}
