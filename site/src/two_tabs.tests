// Whatever another tab does, nothing that she has said or typed is lost.
import test_tabs { BrowserTab, css, open_tab }
import ./helpers { add, click_each, fill_in, heading, start_at, text_of }

with test_tabs

// Every control that saves something.
table Press    | label: Str             | opened_by: Str? {
  answer       | "No ridges"            | none
  back         | "Back"                 | none
  remove       | "Remove Trees at 40 m" | none
  save         | "Save"                 | "Add a ridge"
  change_roof  | "Change roof"          | none
  move_roof    | "Mas Nou"              | "Change roof"
  place_roof   | "This is my roof"      | "Change roof"
  switch_relay | "Power at Celler"      | none
  switch_link  | "Escola – Celler"      | none
  undo         | "Undo"                 | none
  start_over   | "Start over"           | none
}

fn asked_about_ridges() -> BrowserTab {
  tab = start_at("Can Pujol")
  add(tab, "trees", 40, 8, 11)
  tab.click("No more trees")
  tab
}

test "answers given in two tabs by turns are all kept" {
  (one, other) = (start_at("Can Pujol"), open_tab("/"))
  add(one, "trees", 40, 8, 11)
  add(other, "trees", 200, 9, 9)
  one.click("No more trees")
  for tab in [one, other] {
    expect heading(tab) == "Any ridges toward Dipòsit?"
    expect text_of(tab, "#obstacles span")
      == "Trees at 40 m, 8–11 m tall | Trees at 200 m, 9 m tall"
  }
}

test "a tab that slept through another's answers doesn't save over them" {
  (tab, other) = (start_at("Can Pujol"), open_tab("/", browser: "other"))
  other.click("This is my roof")
  add(other, "trees", 40, 8, 11)
  tab.store(:local, "notebook", other.stored(:local, "notebook"), is_heard: false)
  tab.click("No trees")
  tab.reload()
  expect text_of(tab, "#obstacles span") == "Trees at 40 m, 8–11 m tall"
}

test "a press on a page that's out of date saves nothing, and brings it up to date" {
  set_time_limit(120s)
  press = each(Press.all)
  (tab, other) = (asked_about_ridges(), open_tab("/", browser: "other"))
  click_each(other, [each("Can Pujol", "Cal Forner"), "This is my roof"])
  add(other, "trees", 60, 9, 9)
  if press.opened_by is some(label) { tab.click(label) }
  newest = other.stored(:local, "notebook")
  tab.store(:local, "notebook", newest, is_heard: false)

  tab.click(press.label)
  if tab.is_visible("Cancel") { tab.click("Cancel") }
  expect tab.stored(:local, "notebook") == newest and tab.is_disabled("Undo")
  expect text_of(tab, ".guide") == text_of(other, ".guide")
}

test "a switch that's flipped in another tab leaves a half-filled form alone" {
  tab = start_at("Can Pujol")
  tab.click("Add trees")
  fill_in(tab, 40, 8, 11)
  open_tab("/").click("Power at Celler")
  expect heading(tab) == "Trees toward Dipòsit" and tab.value("Other estimate") == "11"
}

test "moving the roof in another tab closes this one's form" {
  tab = start_at("Can Pujol")
  tab.click("Add trees")
  click_each(open_tab("/"), ["Change roof", "Cal Forner", "This is my roof"])
  expect heading(tab) == "Any trees toward Ajuntament?" and tab.is_disabled("Undo")
}

// What's done in another tab while she's changing the trees at 40 m toward Dipòsit.
type Elsewhere =
  | answer
  | add_blocker
  | remove_those_trees
  | far_outage
  | own_outage
  | change_roof
  | move_roof
  | start_over

fn act(tab: BrowserTab, what: Elsewhere) {
  match what {
    :answer => tab.click("No ridges")
    :add_blocker => add(tab, "a ridge", 20, 30, 30)
    :remove_those_trees => tab.click("Remove Trees at 40 m")
    :far_outage => tab.click("Escola – Celler")
    :own_outage => tab.click("Ajuntament – Dipòsit")
    :change_roof => tab.click("Change roof")
    // From Mas Nou too, the relay to ask about is Dipòsit.
    :move_roof => click_each(tab, ["Change roof", "Mas Nou", "This is my roof"])
    :start_over => tab.click("Start over")
  }
}

test "a form outlasts another tab's change just if its roof is still placed and its relay online" {
  set_time_limit(120s)
  (what, is_heard) = (each(Elsewhere.all), each(true, false))
  (tab, other) = (asked_about_ridges(), open_tab("/", browser: "other"))
  other.store(:local, "notebook", tab.stored(:local, "notebook"))
  tab.click("Change Trees at 40 m")
  fill_in(tab, 45, 9, 12)
  act(other, what)
  tab.store(:local, "notebook", other.stored(:local, "notebook"), is_heard: is_heard)
  if not is_heard { tab.click("Save") }

  if what is :own_outage | :change_roof | :move_roof | :start_over {
    expect text_of(tab, ".guide") == text_of(other, ".guide")
    return
  }

  expect heading(tab) == "Trees toward Dipòsit"
  tab.click("Save")
  expect tab.texts(css("#obstacles span")).filter(it => it.starts_with("Trees"))
    == ["Trees at 45 m, 9–12 m tall"]
}
