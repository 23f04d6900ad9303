// Steps that several files of page tests share.
import test_tabs { BrowserTab, css }

pub fn text_of(tab: BrowserTab, selector: Str) -> Text { tab.texts(css(selector)).join(" | ") }

// Moves the pointer to a place on the plan, which is given in meters.
pub fn point_on_plan(tab: BrowserTab, x: F64, y: F64) { tab.point_at(css("#plan"), x, y) }

// A pixel is a few meters, so this allows for that.
pub fn is_roof_near(tab: BrowserTab, x: Int, y: Int) -> Bool {
  transform = tab.attribute(css("#pin"), "transform") else ""
  numbers = transform
    .replace("translate(", "")
    .replace(")", "")
    .words()
    .list()
    .filter_map(word => word.to_int())
  (numbers[0] - x).abs() <= 5 and (numbers[1] - y).abs() <= 5
}
