// Points, and the SVG paths that join them.

pub data Point { x: F64, y: F64 }

pub fn open_path(points: [Point], places: Int = 1) -> Text {
  "M" + points.map(it => "{it.x.to_fixed(places)} {it.y.to_fixed(places)}").join("L")
}

pub fn closed_path(points: [Point], places: Int = 1) -> Text { open_path(points, places) + "Z" }

expect closed_path([Point { x: 1.0, y: 2.26 }, Point { x: 3.0, y: 4.0 }]) == "M1.0 2.3L3.0 4.0Z"
