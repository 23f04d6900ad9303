// Steps that several files of page tests share.
import json
import test_tabs { BrowserTab, css, open_blank_tab, open_tab, wait }
import ./rules/notebook { Notebook }

pub fn text_of(tab: BrowserTab, selector: Str) -> Text { tab.texts(css(selector)).join(" | ") }

// Moves the pointer to a place on the plan, which is given in meters.
pub fn point_on_plan(tab: BrowserTab, x: F64, y: F64) { tab.point_at(css("#plan"), x, y) }

pub fn roof_spot(tab: BrowserTab) -> (Int, Int) {
  transform = tab.attribute(css("#pin"), "transform") else ""
  numbers = transform
    .replace("translate(", "")
    .replace(")", "")
    .words()
    .list()
    .filter_map(word => word.to_int())
  (numbers[0], numbers[1])
}

// A pixel is a few meters, so this allows for that.
pub fn is_roof_near(tab: BrowserTab, x: Int, y: Int) -> Bool {
  (east, south) = roof_spot(tab)
  (east - x).abs() <= 5 and (south - y).abs() <= 5
}

pub fn number(tab: BrowserTab, selector: Str, attribute: Str) -> F64 {
  tab.attribute(css(selector), attribute)?.to_float() else panic("{selector} has no {attribute}")
}

// Reads the side view as a person would, against the marks on its axes. The answer is in meters.
pub fn altitude_at(tab: BrowserTab, y: F64) -> F64 {
  marks = tab.texts(css(".altitude"))
  (low, high) = (meters_in(marks[0]), meters_in(marks[1]))
  low_y = number(tab, ".rule:nth-of-type(1)", "y1")
  high_y = number(tab, ".rule:nth-of-type(2)", "y1")
  low + (high - low) * (y - low_y) / (high_y - low_y)
}

fn meters_in(label: Str) -> F64 { label.replace(" m", "").to_float() else panic("no number") }

// The corners of a path that's made of straight lines.
pub fn corners(tab: BrowserTab, selector: Str) -> List<(F64, F64)> {
  path = (tab.attribute(css(selector), "d") else "").replace("M", "").replace("Z", "")
  path.split('L').list().filter_map(pair => {
    (x, y) = pair.cut(' ')
    (try x.to_float(), try (try y).to_float())
  })
}

pub fn start_at(house: Str) -> BrowserTab {
  tab = open_tab("/")
  tab.click(house)
  tab.click("This is my roof")
  tab
}

pub fn heading(tab: BrowserTab) -> Text { text_of(tab, ".guide h2") }

pub fn click_each(tab: BrowserTab, labels: [Str]) {
  for label in labels { tab.click(label) }
}

// From the question on trees. Its button reads differently if any count on the line.
pub fn skip_to_buildings(tab: BrowserTab, has_trees: Bool = false) {
  click_each(tab, [if has_trees { "No more trees" } else { "No trees" }, "No ridges"])
}

// Says that there's nothing more, to all three questions.
pub fn finish_questions(tab: BrowserTab, has_trees: Bool = false) {
  skip_to_buildings(tab, has_trees: has_trees)
  tab.click("No buildings")
}

fn type_heights(tab: BrowserTab, one: Int, other: Int) {
  tab.type("One estimate", "{one}")
  tab.type("Other estimate", "{other}")
}

pub fn save_heights(tab: BrowserTab, one: Int, other: Int) {
  type_heights(tab, one, other)
  tab.click("Save")
}

pub fn fill_in(tab: BrowserTab, distance: Int, shortest: Int, tallest: Int) {
  tab.type("Distance", "{distance}")
  type_heights(tab, shortest, tallest)
  tab.press("tab")
}

pub fn add(tab: BrowserTab, what: Str, distance: Int, shortest: Int, tallest: Int) {
  tab.click("Add {what}")
  fill_in(tab, distance, shortest, tallest)
  tab.click("Save")
}

pub fn add_stretch(tab: BrowserTab, what: Str, edges: (Int, Int), shortest: Int, tallest: Int) {
  tab.click("Add {what}")
  tab.type("Other edge", "{edges.1}")
  fill_in(tab, edges.0, shortest, tallest)
  tab.click("Save")
}

pub fn open_phone(width: Int = 390, height: Int = 844) -> BrowserTab {
  tab = open_blank_tab()
  tab.add_touch_screen()
  tab.resize(width, height)
  tab.visit("/")
  tab
}

// Scrolls the page until the target is in the middle of a window that's this high.
pub fn bring_to_middle(tab: BrowserTab, target: Str, height: Int = 844) {
  tab.hover(target)
  box = tab.bounding_box(target)
  tab.scroll_by(target, 0.0, (box.y + (box.height - F64(height)) / 2.0).round())
}

// What stands in the form's four fields.
pub fn form_figures(tab: BrowserTab) -> List<Text> {
  ["Distance", "Other edge", "One estimate", "Other estimate"].map(it => tab.value(it))
}

// The sheet's answers, and then its mast.
pub fn sheet(tab: BrowserTab) -> Text {
  "{text_of(tab, "#obstacles span")} | {text_of(tab, "#mast > strong")}"
}

// The name of each suggestion, and then its details.
pub fn suggested(tab: BrowserTab) -> Text {
  text_of(tab, "#suggestions strong, #suggestions small")
}

pub fn saved_notebook(tab: BrowserTab) -> Notebook {
  json.try_decode<Notebook>(tab.stored(:local, "notebook") else "") else panic("nothing is saved")
}

// How many pixels from a slider's left end the middle of its thumb is, or would be at `value`.
pub fn thumb_x(tab: BrowserTab, slider: Str, value: Int? = none) -> F64 {
  (low, high) = (tab.attribute(slider, "min")?.to_int(), tab.attribute(slider, "max")?.to_int())
  (some(least), some(most), some(at)) =
    (low, high, value else tab.value(slider).to_int()) else panic("{slider} isn't a slider")
  8.0 + (tab.bounding_box(slider).width - 16.0) * F64(at - least) / F64(max(most - least, 1))
}

pub type Screen = placing | question | form | refused_form | sheet

// From a fresh page. On each of them, she has given trees at 40 m, 5–12 m tall.
pub fn go_to(tab: BrowserTab, screen: Screen) {
  tab.click("This is my roof")
  add(tab, "trees", 40, 5, 12)
  match screen {
    :placing => tab.click("Change roof")
    :question => {}
    :form => tab.click("Change Trees at 40 m")
    :refused_form => {
      tab.click("Change Trees at 40 m")
      tab.type("Distance", "30,5")
      tab.type("Other estimate", "12.5")
    }
    :sheet => finish_questions(tab, has_trees: true)
  }

  // Whatever comes next is a separate press.
  wait(1s)
}

// What's saved, and all that the page shows, with each field's and slider's value.
pub fn all_she_gave(tab: BrowserTab) -> (Text?, Text) {
  (tab.stored(:local, "notebook"), tab.screen())
}
