// Whatever another tab does, nothing that she has said or typed is lost.
import test_tabs { BrowserTab, open_tab }
import ./helpers { add, click_each, fill_in, heading, start_at, text_of }

with test_tabs

// Every control that saves something.
table Press    | label: Str             | opened_by: Str? {
  answer       | "No ridges"            | none
  back         | "Back"                 | none
  remove       | "Remove Trees at 40 m" | none
  save         | "Save"                 | "Add a ridge"
  change_roof  | "Change roof"          | none
  move_roof    | "Mas Nou"              | "Change roof"
  place_roof   | "This is my roof"      | "Change roof"
  switch_relay | "Power at Celler"      | none
  switch_link  | "Escola – Celler"      | none
  undo         | "Undo"                 | none
  start_over   | "Start over"           | none
}

fn asked_about_ridges() -> BrowserTab {
  tab = start_at("Can Pujol")
  add(tab, "trees", 40, 8, 11)
  tab.click("No more trees")
  tab
}

test "a press on a page that's out of date saves nothing, and brings it up to date" {
  set_time_limit(120s)
  press = each(Press.all)
  (tab, other) = (asked_about_ridges(), open_tab("/", browser: "other"))
  click_each(other, [each("Can Pujol", "Cal Forner"), "This is my roof"])
  add(other, "trees", 60, 9, 9)
  if press.opened_by is some(label) { tab.click(label) }
  newest = other.stored(:local, "notebook")
  tab.store(:local, "notebook", newest, is_heard: false)

  tab.click(press.label)
  expect tab.stored(:local, "notebook") == newest and tab.is_disabled("Undo")
  if tab.is_visible("Cancel") { tab.click("Cancel") }
  expect text_of(tab, ".guide") == text_of(other, ".guide")
}

test "a switch that's flipped in another tab leaves a half-filled form alone" {
  tab = start_at("Can Pujol")
  tab.click("Add trees")
  fill_in(tab, 40, 8, 11)
  open_tab("/").click("Power at Celler")
  expect heading(tab) == "Trees toward Dipòsit" and tab.value("Tallest estimate") == "11"
}
