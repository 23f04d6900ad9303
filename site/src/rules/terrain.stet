// The made-up valley's ground. The contours on the plan and every calculation come from here.

// All in meters.
data Hill { x: F64, y: F64, radius: F64, rise: F64 }

const hills: List<Hill> = [
  Hill { x: 1130.0, y: 250.0, radius: 430.0, rise: 20.0 },
  Hill { x: 2050.0, y: 240.0, radius: 380.0, rise: 26.0 },
  Hill { x: 2030.0, y: 1260.0, radius: 360.0, rise: 14.0 },
  Hill { x: 620.0, y: 330.0, radius: 280.0, rise: 22.0 },
  Hill { x: 1010.0, y: 1370.0, radius: 270.0, rise: 24.0 },
  Hill { x: 2660.0, y: 1270.0, radius: 300.0, rise: 30.0 },
  Hill { x: 170.0, y: 1420.0, radius: 380.0, rise: 14.0 },
  Hill { x: 1620.0, y: 120.0, radius: 330.0, rise: -10.0 },
  Hill { x: 1520.0, y: 1500.0, radius: 330.0, rise: -9.0 },
]

// How far south the river is, at this many meters east.
pub fn river_y(x: F64) -> F64 { 820.0 + 120.0 * (x / 420.0).sin() + 22.0 * (x / 130.0).sin() }

// In meters above the sea.
pub fn altitude(x: F64, y: F64) -> F64 {
  riverbed = 422.0 - x * 0.004
  from_river = y - river_y(x)
  valley_side = 0.05 * ((from_river * from_river + 40_000.0).sqrt() - 200.0)
  riverbed + valley_side + hills.sum(hill => hill.rise_at(x, y))
}

fn Hill.rise_at(self, x: F64, y: F64) -> F64 {
  (east, south) = ((x - @x) / @radius, (y - @y) / @radius)
  dome = max(0.0, 1.0 - east * east - south * south)
  @rise * dome * dome
}
