// Places on the plan of the valley, which has north at the top.

// In meters.
pub const width = 3000
pub const height = 1600

// Meters east and south of the plan's top left corner.
pub data Spot { x: Int, y: Int } where 0 <= x <= width and 0 <= y <= height

// The spot on the plan that's closest to a point, which may be off its edge.
pub fn Spot.nearest(x: F64, y: F64) -> Spot {
  Spot { x: x.round().to_int_clamped(0, width), y: y.round().to_int_clamped(0, height) }
}

// In whole meters, rounded down.
pub fn Spot.distance_to(self, other: Spot) -> Int {
  (east, south) = (other.x - @x, other.y - @y)
  (east * east + south * south).isqrt()
}

expect Spot { x: 100, y: 500 }.distance_to(Spot { x: 400, y: 100 }) == 500
expect Spot.nearest(-3.0, 99999.0) == Spot { x: 0, y: 1600 }
