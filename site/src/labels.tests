// The height labels in the side view, as the browser lays them out.
import test_tabs { BrowserTab, css }
import ./helpers { add, start_at }

with test_tabs

// No height label touches any other writing in the picture, or runs off its edge.
fn expect_readable(tab: BrowserTab) {
  picture = tab.bounding_box(css("#side-view"))
  writing = tab.bounding_boxes(css("#side-view text"))
  for label in tab.bounding_boxes(css(".obstacle text")) {
    expect writing.count(it => it.overlaps(label)) == 1
    expect picture.x <= label.x and label.x + label.width <= picture.x + picture.width
    expect picture.y <= label.y and label.y + label.height <= picture.y + picture.height
  }
}

test "two obstacles that stand close together both have a label that can be read" {
  tab = start_at("Can Pujol")
  tab.resize(each(1280, 390), 800)
  add(tab, "trees", 40, 8, 11)
  tab.click("No more trees")
  tab.click("No ridges")
  add(tab, "a building", 48, 6, 9)
  expect_readable(tab)
  expect tab.texts(css(".obstacle text")) == ["8–11 m", "6–9 m"]
}
