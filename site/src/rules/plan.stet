// Places on the plan of the valley, which has north at the top.
import json { Json }

// In meters.
pub const width = 3000
pub const height = 1600

// Meters east and south of the plan's top left corner.
pub data Spot is Json { x: Int, y: Int } where 0 <= x <= width and 0 <= y <= height

// The spot on the plan that's closest to a point, which may be off its edge.
pub fn Spot.nearest(x: F64, y: F64) -> Spot {
  Spot { x: x.round().to_int_clamped(0, width), y: y.round().to_int_clamped(0, height) }
}

// In whole meters, rounded down.
pub fn Spot.distance_to(self, other: Spot) -> Int {
  spec squared = (other.x - @x) * (other.x - @x) + (other.y - @y) * (other.y - @y)
  claim result >= 0 and result * result <= squared < (result + 1) * (result + 1)

  (east, south) = (other.x - @x, other.y - @y)
  (east * east + south * south).isqrt()
}

// A straight line across the plan, between two different spots.
pub data Course { from: Spot, to: Spot, length: Int } where length >= 1

pub fn Course.new(from: Spot, to: Spot) -> Course {
  claim result.from == from and result.to == to and result.length == from.distance_to(to)

  Course { from, to, length: from.distance_to(to) }
}

// The point that's this many meters along it.
pub fn Course.point_at(self, distance: Int) -> (F64, F64) {
  // Rounding never takes it as much as a millimeter from its place.
  claim if 0 <= distance <= @length {
    part = F64(distance) / F64(@length)
    (result.0 - (F64(@from.x) + F64(@to.x - @from.x) * part)).abs() < 0.0001
      and (result.1 - (F64(@from.y) + F64(@to.y - @from.y) * part)).abs() < 0.0001
  }

  (east, south) = @heading()
  (F64(@from.x) + east * F64(distance), F64(@from.y) + south * F64(distance))
}

// How many meters along it a point is, and how many to one side.
pub fn Course.locate(self, x: F64, y: F64) -> (Int, F64) {
  (east, south) = @heading()
  (dx, dy) = (x - F64(@from.x), y - F64(@from.y))
  ((dx * east + dy * south).round().to_int_clamped(), (dx * south - dy * east).abs())
}

// The meters from a point to the nearest part of it, which may be either end. Unlike `locate`, this
// isn't inflated by the rounding of its length.
pub fn Course.gap_to(self, x: F64, y: F64) -> F64 {
  (east, south) = (F64(@to.x - @from.x), F64(@to.y - @from.y))
  (dx, dy) = (x - F64(@from.x), y - F64(@from.y))
  part = ((dx * east + dy * south) / (east * east + south * south)).clamp(0.0, 1.0)
  (dx - east * part).hypot(dy - south * part)
}

// Whether the two directions are more than 90° apart.
pub fn Course.faces_away_from(self, other: Course) -> Bool {
  (@to.x - @from.x) * (other.to.x - other.from.x) + (@to.y - @from.y) * (other.to.y - other.from.y)
    < 0
}

fn Course.heading(self) -> (F64, F64) {
  (F64(@to.x - @from.x) / F64(@length), F64(@to.y - @from.y) / F64(@length))
}

expect Spot { x: 100, y: 500 }.distance_to(Spot { x: 400, y: 100 }) == 500
expect Spot.nearest(-3.0, 99999.0) == Spot { x: 0, y: 1600 }

test "a point beside a course is located by how far along and how far aside it is" (
  from: Spot,
  to: Spot,
  along: i16,
  aside: i8,
) {
  if from == to { return }
  course = Course(from, to)
  angle = F64(to.y - from.y).atan2(F64(to.x - from.x))
  x = F64(from.x) + F64(along) * angle.cos() - F64(aside) * angle.sin()
  y = F64(from.y) + F64(along) * angle.sin() + F64(aside) * angle.cos()

  // The length is rounded down, which inflates both figures by up to a meter in that length.
  factor = F64(to.x - from.x).hypot(F64(to.y - from.y)) / F64(course.length)
  (found_along, found_aside) = course.locate(x, y)
  expect F64(found_along).is_near(F64(along) * factor, 0.501)
  expect found_aside.is_near(F64(aside).abs() * factor, 0.001)
}
