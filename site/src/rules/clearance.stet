// The clear space that a radio link needs round its sight line, which is its first Fresnel zone.
// The page calls it the cigar.
//
// Distances are whole meters, and heights and altitudes are whole centimeters. Nothing here is a
// float, so no rounding can turn a near miss into a pass.

// That of 5 GHz, in centimeters. No channel in the band has a longer wave, or a fatter cigar.
const wavelength = 6

// A place along a link, given by the meters from the roof to it and from it to the relay.
pub data Station { from_roof: Int, to_relay: Int } where from_roof >= 1 and to_relay >= 1

fn Station.length(self) -> Int { @from_roof + @to_relay }

// This is what "clear" means in every claim. The sight line, from the altitude `antenna` to the
// altitude `relay`, passes above `top` by at least the cigar's radius. At d₁ meters from the roof
// and d₂ from the relay, that's √(λ·d₁·d₂ / (d₁ + d₂)). Here both sides are multiplied by the
// length and squared, and 600 is a λ of 6 cm with 100 cm to the meter.
pub spec fn is_clear(d1: Int, d2: Int, antenna: Int, relay: Int, top: Int) -> Bool {
  opaque
  gap = antenna * d2 + relay * d1 - top * (d1 + d2)
  gap >= 0 and gap * gap >= 600 * d1 * d2 * (d1 + d2)
}

// The lowest altitude for the antenna at which the cigar passes over `top`.
pub fn lowest_antenna(at: Station, relay: Int, top: Int) -> Int {
  claim every antenna: i128 {
    is_clear(at.from_roof, at.to_relay, antenna, relay, top) == (antenna >= result)
  }

  needed = scaled_radius(at)
  rest = relay * at.from_roof - top * at.length()
  prove every antenna: i128 {
    is_clear(at.from_roof, at.to_relay, antenna, relay, top)
      == (antenna * at.to_relay + rest >= needed)
  } by {
    squares_in_order(antenna * at.to_relay + rest, needed)
  }

  share(needed - rest, at.to_relay)
}

// The least whole number that makes up `total` when it's taken `times` times.
fn share(total: Int, times: Int) -> Int {
  require times >= 1
  claim every n: i128 { (n * times >= total) == (n >= result) }

  total.ceil_div(times)
}

// The room between `top` and the underside of the cigar, which is negative if it pokes in.
pub fn room(at: Station, antenna: Int, relay: Int, top: Int) -> Int {
  // It could grow by just that much, and still be clear.
  claim every growth: Int {
    is_clear(at.from_roof, at.to_relay, antenna, relay, top + growth) == (growth <= result)
  }

  underside(at, antenna, relay) - top
}

// The altitude of the underside of the cigar, rounded down.
pub fn underside(at: Station, antenna: Int, relay: Int) -> Int {
  claim every top: i128 {
    is_clear(at.from_roof, at.to_relay, antenna, relay, top) == (top <= result)
  }

  needed = scaled_radius(at)
  sight = antenna * at.to_relay + relay * at.from_roof
  prove every top: i128 {
    is_clear(at.from_roof, at.to_relay, antenna, relay, top)
      == (sight - top * at.length() >= needed)
  } by {
    squares_in_order(sight - top * at.length(), needed)
  }

  (sight - needed).floor_div(at.length())
}

// The cigar's radius, rounded up.
pub fn radius(at: Station) -> Int { scaled_radius(at).ceil_div(at.length()) }

// The cigar's radius times the link's length, which puts off the one division until the end.
fn scaled_radius(at: Station) -> Int {
  root_rounded_up(wavelength * 100 * at.from_roof * at.to_relay * at.length())
}

fn root_rounded_up(square: Int) -> Int {
  require square >= 0
  claim result >= 0 and result * result >= square
  claim result == 0 or (result - 1) * (result - 1) < square

  root = square.isqrt()
  if root * root == square { root } else { root + 1 }
}

proof fn squares_in_order(gap: Int, root: Int) {
  require root >= 0
  claim if gap >= root { gap * gap >= root * root }
  claim if 0 <= gap < root { gap * gap <= (root - 1) * (root - 1) }
}

pub proof fn lower_is_clear(d1: Int, d2: Int, antenna: Int, relay: Int, top: Int, lower: Int) {
  require d1 + d2 >= 0 and lower <= top
  claim if is_clear(d1, d2, antenna, relay, top) { is_clear(d1, d2, antenna, relay, lower) }

  sight = antenna * d2 + relay * d1
  if sight - top * (d1 + d2) >= 0 {
    squares_in_order(sight - lower * (d1 + d2), sight - top * (d1 + d2))
  }
}
