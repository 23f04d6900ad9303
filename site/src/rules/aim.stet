// Which way to point the dish.
import ./mast { Line }
import ./plan { Spot }

// Clockwise from north. In Catalonia, each direction goes by the name of the wind that it brings.
pub table Wind | label: Str   | direction: Str {
  tramuntana   | "Tramuntana" | "north"
  gregal       | "Gregal"     | "northeast"
  llevant      | "Llevant"    | "east"
  xaloc        | "Xaloc"      | "southeast"
  migjorn      | "Migjorn"    | "south"
  garbi        | "Garbí"      | "southwest"
  ponent       | "Ponent"     | "west"
  mestral      | "Mestral"    | "northwest"
}

// Whole degrees clockwise from the plan's north.
pub type Bearing = Int where 0 <= it < 360

pub fn bearing(from: Spot, to: Spot) -> Bearing {
  (east, north) = (F64(to.x - from.x), F64(from.y - to.y))
  east.atan2(north).to_degrees().round().to_int_clamped().floor_mod(360)
}

pub fn nearest_wind(degrees: Bearing) -> Wind { Wind.all[(degrees + 22) / 45 % 8] }

// Degrees above the level, from the top of the mast.
pub fn tilt(line: Line, sections: Int) -> F64 {
  F64(line.relay - line.antenna(sections)).atan2(F64(line.length() * 100)).to_degrees()
}

test "bearings go clockwise from north, and never reach 360" {
  ends = [(1000, 0), (1500, 500), (1500, 1000), (1000, 1500), (700, 1400), (0, 1000), (999, 0)]
  expect ends.map(((x, y)) => Int(bearing(Spot { x: 1000, y: 1000 }, Spot { x, y })))
    == [0, 45, 90, 180, 217, 270, 0]
}

test "walking on the bearing leads to the other spot" (from: Spot, to: Spot) {
  (east, north) = (F64(to.x - from.x), F64(from.y - to.y))
  (length, angle) = (east.hypot(north), F64(bearing(from, to)).to_radians())
  miss = (length * angle.sin() - east).hypot(length * angle.cos() - north)
  expect miss <= length * 0.501.to_radians()
}

test "each wind covers an eighth of the rose" {
  expect nearest_wind(22) == :tramuntana and nearest_wind(23) == :gregal
  expect nearest_wind(337) == :mestral and nearest_wind(338) == :tramuntana
}

test "the tilt is taken from the top of the mast" {
  line = Line { roof: 1000, relay: 1300, ground: List.filled(101, 0) }
  expect tilt(line, 0).is_near(1.718, 0.001) and tilt(line, 2) == 0.0
  expect tilt(line, 4).is_near(-1.718, 0.001)
}
