// Places on the plan of the valley, which has north at the top.
import json { Json }

// In meters.
pub const width = 3000
pub const height = 1600

// Meters east and south of the plan's top left corner.
pub data Spot is Json { x: Int, y: Int } where 0 <= x <= width and 0 <= y <= height

// The spot on the plan that's closest to a point, which may be off its edge.
pub fn Spot.nearest(x: F64, y: F64) -> Spot {
  Spot { x: x.round().to_int_clamped(0, width), y: y.round().to_int_clamped(0, height) }
}

// In whole meters, rounded down.
pub fn Spot.distance_to(self, other: Spot) -> Int {
  (east, south) = (other.x - @x, other.y - @y)
  (east * east + south * south).isqrt()
}

// A straight line across the plan, between two different spots.
pub data Course { from: Spot, to: Spot, length: Int } where length >= 1

pub fn Course.new(from: Spot, to: Spot) -> Course {
  Course { from, to, length: from.distance_to(to) }
}

// The point that's this many meters along it.
pub fn Course.point_at(self, distance: Int) -> (F64, F64) {
  (east, south) = @heading()
  (F64(@from.x) + east * F64(distance), F64(@from.y) + south * F64(distance))
}

// How many meters along it a point is, and how many to one side.
pub fn Course.locate(self, x: F64, y: F64) -> (Int, F64) {
  (east, south) = @heading()
  (dx, dy) = (x - F64(@from.x), y - F64(@from.y))
  ((dx * east + dy * south).round().to_int_clamped(), (dx * south - dy * east).abs())
}

fn Course.heading(self) -> (F64, F64) {
  (F64(@to.x - @from.x) / F64(@length), F64(@to.y - @from.y) / F64(@length))
}

expect Spot { x: 100, y: 500 }.distance_to(Spot { x: 400, y: 100 }) == 500
expect Spot.nearest(-3.0, 99999.0) == Spot { x: 0, y: 1600 }
