// Halfway along 600 m, the radius is √(0.06 × 300 × 300 / 600) = 3 m exactly.
const halfway = Station { from_roof: 300, to_relay: 300 }

test "the cigar is fattest in the middle, and grows with the link" {
  expect radius(halfway) == 300
  expect radius(Station { from_roof: 100, to_relay: 500 }) == 224
  expect radius(Station { from_roof: 500, to_relay: 100 }) == 224
  expect radius(Station { from_roof: 1000, to_relay: 1000 }) == 548
}

test "touching the cigar is clear, and a centimeter more is not" {
  expect room(halfway, 1000, 1000, 700) == 0
  expect room(halfway, 1000, 1000, 701) == -1
}

test "seeing the relay over an obstacle isn't enough" {
  expect room(halfway, 1000, 1000, 900) == -200
}

test "an obstacle near the relay takes far more mast than one near the roof" {
  expect lowest_antenna(Station { from_roof: 100, to_relay: 500 }, 1000, 1200) == 1509
  expect lowest_antenna(Station { from_roof: 500, to_relay: 100 }, 1000, 1200) == 3542
}

type Meters = Int where 1 <= it <= 2000

test "it agrees with the textbook's formula in floats" (
  from_roof: Meters,
  to_relay: Meters,
  antenna: u16,
  relay: u16,
  top: u16,
) {
  (d1, d2) = (F64(from_roof), F64(to_relay))
  sight = F64(antenna) + (F64(relay) - F64(antenna)) * d1 / (d1 + d2)
  expected = sight - 100.0 * (0.06 * d1 * d2 / (d1 + d2)).sqrt() - F64(top)
  found = F64(room(Station { from_roof, to_relay }, antenna, relay, top))
  expect expected - 1.5 <= found <= expected + 0.001
}
