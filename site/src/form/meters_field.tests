// Commas and other marks, which all four fields take alike. A figure is saved as the number that
// she typed, or refused.
import test_tabs { BrowserTab, open_blank_tab }
import ../helpers { click_each, finish_questions, sheet, start_at, text_of }

with test_tabs

test "a decimal comma is refused in Other edge" {
  tab = start_at("Can Pujol")
  tab.click("Add trees")
  tab.type("Distance", "250")
  tab.type("Other estimate", "10")
  tab.type("Other edge", "30,5")
  expect tab.is_disabled("Save")
  expect text_of(tab, "#effect")
    == "Give the other edge in whole meters, from 1 to 363 m, or leave it empty."
  tab.type("Other edge", "31")
  tab.click("Save")
  finish_questions(tab, has_trees: true)
  expect sheet(tab) == "Trees from 31 to 250 m, 5–10 m tall | 4.5 m mast"
}

test "a comma may still mark the thousands of either edge" {
  (field, other) = each(("Distance", "Other edge"), ("Other edge", "Distance"))
  tab = start_at("Can Pujol")
  tab.click("Look at Ermita")
  tab.click("Add trees")
  tab.type(field, "1,100")
  tab.type(other, "900")
  tab.click("Save")
  tab.click("Look at Ermita")
  expect text_of(tab, "#obstacles span") == "Trees from 900 to 1,100 m, 5–8 m tall"
}

test "however a figure is written, both edges take it alike, and no field takes it for another" {
  set_time_limit(120s)
  (language, mark) = (each("en-US", "ca-ES"), each("", ",", ".", " ", "'", "e", "-"))
  tab = open_blank_tab()
  tab.set_language(language)
  tab.visit("/")
  click_each(tab, ["This is my roof", "Look at Ermita", "Add trees"])
  for field in ["One estimate", "Other estimate"] { tab.type(field, "1") }

  for (head, tail) in [("1", "0"), ("1", "5"), ("30", "5"), ("1", "50"), ("1", "100"), ("", "5")] {
    typed = "{head}{mark}{tail}"
    digits = "{head}{tail}".to_int()
    edge = taken(tab, "Distance", "Distance along the line", typed)
    expect taken(tab, "Other edge", "Other edge along the line", typed) == edge
    if mark == "" { expect edge == digits }

    // A mark can leave it a whole number only by setting off the thousands, or as a leading space.
    is_whole = mark == "" or tail.size == 3 or typed.starts_with(" ")
    heights = ["One estimate", "Other estimate"].map(it => taken(tab, it, "Maximum", typed))
    for figure in heights + [edge] { expect figure is none or (is_whole and figure == digits) }
  }
}

// The figure that the form would save, which its slider shows. The field is then put back to 1.
fn taken(tab: BrowserTab, field: Str, slider: Str, typed: Str) -> Int? {
  tab.type(field, typed)
  figure = if tab.is_enabled("Save") { tab.value(slider).to_int() } else { none }
  tab.type(field, "1")
  figure
}

test "a decimal comma is refused though it comes first, or she corrects the digit after it" {
  field = each("Distance", "Other edge", "One estimate", "Other estimate")
  tab = start_at("Can Pujol")
  tab.click("Add trees")
  tab.type(field, "1,4")
  tab.press("backspace")
  expect tab.is_enabled("Save") and tab.value(field) == "1"
  tab.press("5")
  expect tab.is_disabled("Save")
  tab.type(field, ",5")
  expect tab.is_disabled("Save")
  tab.type(field, "15")
  tab.press("up")
  expect tab.is_enabled("Save") and tab.value(field) == "16"
}
