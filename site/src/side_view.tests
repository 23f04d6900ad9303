// The side view, read back against the marks on its axes.
import test_tabs { css, open_tab }
import ./helpers { add, add_stretch, altitude_at, corners, number, start_at, text_of }

with test_tabs

// The ground is at 434.9 m under Can Pujol's 7 m roof, and at 445.8 m under the 18 m water tower.
test "the sight line joins the roof to the relay's antenna" {
  tab = open_tab("/")
  expect text_of(tab, "#caption") == "So far, clear with no mast"
  expect text_of(tab, ".distance") == "0 m | 100 m | 200 m | 300 m"
  expect altitude_at(tab, number(tab, ".sight-line", "y1")).is_near(441.92, 0.15)
  expect altitude_at(tab, number(tab, ".sight-line", "y2")).is_near(463.83, 0.15)
}

// Halfway along 364 m, the radius is √(0.06 × 91) = 2.34 m.
test "the cigar and the ground are drawn to scale" {
  tab = open_tab("/")
  middle = (number(tab, ".sight-line", "x1") + number(tab, ".sight-line", "x2")) / 2.0
  edges =
    corners(tab, ".cigar").filter(it => it.0.is_near(middle, 1.0)).map(it => altitude_at(tab, it.1))
  expect edges.size == 2 and edges[0].is_near(450.54, 0.15) and edges[1].is_near(455.21, 0.15)
  ground = corners(tab, ".ground").filter(it => it.0.is_near(middle, 1.0))
  expect altitude_at(tab, ground[0].1).is_near(442.36, 0.15)
}

test "a line through a hill is drawn failing, with the tallest mast" {
  tab = open_tab("/")
  expect tab.count(css(".failing")) == 0
  tab.click("L’Obaga")
  expect tab.count(css(".failing")) == 1
  expect text_of(tab, "#caption") == "Not clear, even with a 9 m mast"
  foot = altitude_at(tab, number(tab, ".mast", "y1"))
  expect (altitude_at(tab, number(tab, ".mast", "y2")) - foot).is_near(9.0, 0.15)
}

test "the marks along the bottom and the stated exaggeration are true" {
  tab = open_tab("/")
  (start, end) = (number(tab, ".sight-line", "x1"), number(tab, ".sight-line", "x2"))
  across = (end - start) / 364.0
  expect number(tab, ":nth-child(4 of .tick)", "x1").is_near(start + 300.0 * across, 0.2)
  up = 100.0 / (altitude_at(tab, 0.0) - altitude_at(tab, 100.0))
  expect tab.is_visible("Heights are stretched {(up / across).to_fixed(1)}×")
}

// The ground is at 436.1 m there.
test "an obstacle is drawn where it stands, up to its tallest estimate" {
  tab = start_at("Can Pujol")
  add(tab, "trees", 40, 8, 11)
  expect altitude_at(tab, number(tab, ".obstacle .top", "y1")).is_near(447.11, 0.15)
  (start, end) = (number(tab, ".sight-line", "x1"), number(tab, ".sight-line", "x2"))
  expect ((number(tab, ".obstacle text", "x") - start) / (end - start) * 364.0).is_near(40.0, 0.2)
  expect altitude_at(tab, number(tab, ".sight-line", "y1")).is_near(447.92, 0.15)
}

test "the cigar starts at the top of the mast, and a tree is solid to its shortest estimate" {
  tab = start_at("Can Pujol")
  add(tab, "trees", 40, 8, 11)
  expect altitude_at(tab, corners(tab, ".cigar")[0].1).is_near(447.92, 0.15)
  heights = [".obstacle path:not(.maybe)", ".obstacle .maybe"].map(shape => {
    (_, pixels) = (tab.attribute(css(shape), "transform") else "").cut_text("scale(1 ")
    altitude_at(tab, 0.0) - altitude_at(tab, pixels?.replace(")", "").to_float() else 0.0)
  })

  expect heights[0].is_near(8.0, 0.15) and heights[1].is_near(11.0, 0.15)
}

// The wood stands on a rise.
test "a stretch is drawn from edge to edge, following the ground, with one label" {
  tab = start_at("Mas Nou")
  tab.resize(each(1280, 390), 800)
  tab.click("Look at Ermita")
  add_stretch(tab, "trees", (900, 560), 12, 14)
  (start, end) = (number(tab, ".sight-line", "x1"), number(tab, ".sight-line", "x2"))
  (near, far) = (start + (end - start) * 560.0 / 1661.0, start + (end - start) * 900.0 / 1661.0)
  top = corners(tab, ".obstacle .top")
  expect top[0].0.is_near(near, 0.1) and top[top.size - 1].0.is_near(far, 0.1)
  ground = corners(tab, ".ground").filter(it => near < it.0 < far)
  band = corners(tab, ".obstacle .band")
  expect ground.size >= 10 and top.all(it => band.has(it)) and ground.all(it => band.has(it))
  for (x, y) in ground {
    above = top.first_where(it => it.0 == x) else panic("the top has the ground's corners")
    expect (altitude_at(tab, above.1) - altitude_at(tab, y)).is_near(14.0, 0.15)
  }

  expect tab.texts(css(".obstacle text")) == ["12–14 m"]
  expect number(tab, ".obstacle text", "x").is_near((near + far) / 2.0, 0.1)
}

test "trees fill a stretch, on a wide screen, on a phone and in print" {
  tab = start_at("Mas Nou")
  (width, is_printing) = each((1280, false), (390, false), (1280, true))
  tab.resize(width, 800)
  tab.click("Look at Ermita")
  add_stretch(tab, "trees", (900, 560), 12, 14)
  tab.set_printing(is_printing)
  band = tab.bounding_box(css(".obstacle .band"))
  trees = tab.bounding_boxes(css(".obstacle path[transform]"))
  (first, last) = (trees[0], trees[trees.size - 1])
  expect first.x.is_near(band.x, 2.0) and (last.x + last.width).is_near(band.x + band.width, 2.0)
  expect every i in 1..trees.size { trees[i].x < trees[i - 1].x + trees[i - 1].width }
  expect tab.texts(css(".obstacle text")) == ["12–14 m"]
}
