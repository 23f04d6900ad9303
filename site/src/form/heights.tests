// Whatever she does to the height fields, what she sees is what's saved.
import test_tabs { BrowserTab, css, wait }
import ../helpers {
  click_each, finish_questions, form_figures, heading, open_phone, sheet, start_at, text_of,
  thumb_x,
}

with test_tabs

test "the taller figure is kept though it was typed first" {
  tab = start_at("Can Pujol")
  tab.click("Add trees")
  tab.type("Distance", "40")
  tab.type("One estimate", "12")
  tab.press("tab")
  tab.type("Other estimate", "8")
  expect text_of(tab, "#effect") == "So far, clear with a 6 m mast."
  if each(true, false) { tab.click("Save") } else { tab.press("enter") }
  expect text_of(tab, "#obstacles span") == "Trees at 40 m, 8–12 m tall"
  finish_questions(tab, has_trees: true)
  expect text_of(tab, "#mast > strong, #mast > span")
    == "6 m mast | 4 sections of 1.5 m | Dish 13 m above ground"
}

test "a figure that's typed below the other leaves that one alone" {
  tab = start_at("Can Pujol")
  tab.click("Add trees")
  tab.type("Distance", "40")
  tab.type("Other estimate", "3")
  tab.press("tab")
  expect tab.value("One estimate") == "5" and tab.value("Other estimate") == "3"
  tab.click("Save")
  expect text_of(tab, "#obstacles span") == "Trees at 40 m, 3–5 m tall"
  expect text_of(tab, "#caption") == "So far, clear with no mast"
}

test "a height that's out of bounds is never saved as some other height" {
  tab = start_at("Can Pujol")
  tab.click("Add trees")
  tab.type("Other estimate", each("250", "0", "", "12.5"))
  if each(true, false) { tab.press("enter") } else if tab.is_enabled("Save") { tab.click("Save") }
  expect heading(tab) == "Trees toward Dipòsit"
}

test "the slider spans the two figures, in either order and however tall" {
  tab = start_at("Can Pujol")
  tab.click("Add trees")
  tab.type("One estimate", "60")
  tab.press("tab")
  expect tab.value("Other estimate") == "8"
  expect tab.value("Minimum") == "8" and tab.value("Maximum") == "60"
  tab.type("Other estimate", "3")
  tab.press("tab")
  expect tab.value("One estimate") == "60"
  expect tab.value("Minimum") == "3" and tab.value("Maximum") == "60"
}

test "the low thumb leaves a tallest estimate that she has only just typed" {
  set_time_limit(120s)
  tab = open_phone()
  click_each(tab, ["This is my roof", "Add trees"])
  wait(1s)
  tab.type("Distance", "40")
  tab.type("Other estimate", "12")

  // The thumbs' halves change their sizes, so the pointer is placed against the whole slider.
  whole = css(".range-slider")
  (from, to) = (thumb_x(tab, "Minimum"), thumb_x(tab, "Minimum", value: 3))
  if each(true, false) {
    tab.finger_down(whole, from + 2.0, 12.0)
    tab.finger_move(whole, to - 2.0, 12.0)
    tab.finger_up()
  } else {
    tab.point_at(whole, to, 12.0)
    tab.pointer_down()
    tab.pointer_up()
  }

  tab.click("Save")
  finish_questions(tab, has_trees: true)
  expect sheet(tab) == "Trees at 40 m, 3–12 m tall | 6 m mast"
}

test "the keys change neither a height that's refused, nor the one beside it" {
  tab = start_at("Can Pujol")
  tab.click("Add trees")
  tab.type("Distance", "40")
  tab.type("Other estimate", "12.5")
  for key in ["tab", "left"] { tab.press(key) }
  expect form_figures(tab) == ["40", "", "5", "12.5"] and tab.is_disabled("Save")
  tab.type("One estimate", "6.5")
  tab.type("Other estimate", "12")
  for key in ["tab", "right", "right"] { tab.press(key) }
  expect form_figures(tab) == ["40", "", "6.5", "12"]
}

test "the slider's end follows what she types, and stays put while she slides" {
  tab = start_at("Can Pujol")
  tab.click("Add trees")
  expect tab.attribute("Maximum", "max") == "40"
  tab.type("Other estimate", "60")
  expect tab.attribute("Maximum", "max") == "60"
  tab.type("Maximum", "30")
  expect form_figures(tab)[2..] == ["5", "30"] and tab.attribute("Maximum", "max") == "60"
  tab.type("Other estimate", "12")
  expect tab.attribute("Maximum", "max") == "40"
}

table Field | label: Str {
  first     | "One estimate"
  second    | "Other estimate"
}

table Entry | text: Str | meters: Int? {
  low       | "3"       | 3
  middling  | "8"       | 8
  high      | "11"      | 11
  blank     | ""        | none
  too_tall  | "250"     | none
  fraction  | "12.5"    | none
}

table Thumb | label: Str {
  low       | "Minimum"
  high      | "Maximum"
}

type Step = enter(Field, Entry) | enter_and_leave(Field, Entry) | slide(Thumb, is_up: Bool)
type Steps = List<Step> where it.size <= 4

test "the form shows and saves just the two figures that stand in its fields" (
  steps: Steps,
  by_enter: Bool,
) {
  set_time_limit(120s)
  tab = start_at("Can Pujol")
  tab.click("Add trees")
  tab.type("Distance", "40")
  var texts: List<Text> = ["5", "8"], figures: List<Int?> = [5, 8]
  for step in steps {
    match step {
      :enter(field, entry) | :enter_and_leave(field, entry) => {
        tab.type(field.label, entry.text)
        if step is :enter_and_leave(_, _) { tab.press("tab") }
        (texts[Int(field)], figures[Int(field)]) = (entry.text, entry.meters)
      }
      // Only the field that has that thumb's estimate changes.
      :slide(moved, is_up) => if in_order(figures) is some((low, high)) {
        (from, least, most) = if moved == :low { (low, 1, high) } else { (high, low, 40) }
        to = (from + if is_up { 1 } else { -1 }).clamp(least, most)
        tab.type(moved.label, "{to}")
        field = if low == high { Int(moved) } else if figures[0] == from { 0 } else { 1 }
        (texts[field], figures[field]) = ("{to}", to)
      }
    }

    // A finger doesn't move the focus, so the thumbs can't wait for her to leave a field.
    expect form_figures(tab) == ["40", ""] + texts
    match in_order(figures) {
      some(range) => expect (thumb(tab, :low), thumb(tab, :high)) == range
      none => expect Thumb.all.all(it => tab.is_disabled(it.label))
    }

    expect_preview(tab, in_order(figures))
  }

  if by_enter {
    tab.press_in(Field.second.label, "enter")
  } else if tab.is_enabled("Save") {
    tab.click("Save")
  }

  match in_order(figures) {
    none => expect heading(tab) == "Trees toward Dipòsit"
    some(range) => {
      expect text_of(tab, "#obstacles span") == "Trees at 40 m, {estimates(range)} tall"
      expect text_of(tab, "#caption") == verdict(range.1)
    }
  }
}

fn expect_preview(tab: BrowserTab, heights: (Int, Int)?) {
  match heights {
    some(range) => {
      expect text_of(tab, ".obstacle text") == estimates(range)
      expect text_of(tab, "#effect") == "{verdict(range.1)}."
      expect text_of(tab, "#caption") == verdict(range.1)
    }
    // Nothing would be saved, so nothing is drawn.
    none => expect tab.is_disabled("Save") and text_of(tab, ".obstacle text") == ""
  }
}

fn thumb(tab: BrowserTab, which: Thumb) -> Int {
  tab.value(which.label).to_int() else panic("no number")
}

fn in_order(figures: [Int?]) -> (Int, Int)? {
  (one, other) = (try figures[0], try figures[1])
  if one <= other { (one, other) } else { (other, one) }
}

fn estimates(range: (Int, Int)) -> Text {
  if range.0 == range.1 { "{range.0} m" } else { "{range.0}–{range.1} m" }
}

// Worked out apart from the page, 8 m trees there call for 0.93 sections, and each meter adds 0.75.
table verdict(tallest: Int) -> Str {
  1..=6   => "So far, clear with no mast"
  7..=8   => "So far, clear with a 1.5 m mast"
  9       => "So far, clear with a 3 m mast"
  10      => "So far, clear with a 4.5 m mast"
  11..=12 => "So far, clear with a 6 m mast"
  13      => "So far, clear with a 7.5 m mast"
  14      => "So far, clear with a 9 m mast"
  else    => "Not clear, even with a 9 m mast"
}
