// How many pole sections it takes to clear everything along one line.
import ./clearance { Station, is_clear, lower_is_clear, lowest_antenna, room }
import ./obstacle { Obstacle }

// In centimeters.
pub const section_length = 150

// A taller mast than this isn't a job for neighbors with a ladder.
pub const max_sections = 6

// Centimeters above the sea, anywhere on Earth.
pub type Altitude = Int where -50_000 <= it <= 900_000

// The way from a roof to a relay. It has the altitudes of the roof, of the relay's antenna, and of
// the ground at every meter from the house to the relay, all in centimeters.
pub data Line { roof: Altitude, relay: Int, ground: List<Int> } where ground.size >= 3

// In meters.
pub fn Line.length(self) -> Int { @ground.size - 1 }

pub fn Line.station(self, distance: Int) -> Station {
  Station { from_roof: distance, to_relay: @length() - distance }
}

// The antenna's altitude. With no sections it's on a bracket, level with the roof.
pub fn Line.antenna(self, sections: Int) -> Int { @roof + sections * section_length }

// The altitude of an obstacle's top at one of its meters, at its tallest estimate.
pub fn Line.top_of(self, obstacle: Obstacle, meter: Int) -> Int {
  @ground[meter] + obstacle.tallest * 100
}

// A mast of 1.5 m sections "will do" if the cigar clears the ground at every meter, and the tallest
// estimate of every obstacle.
pub spec fn will_do(line: Line, obstacles: [Obstacle], sections: Int) -> Bool {
  every distance in 1..line.ground.size - 1 { passes_over(line, sections, distance, 0) }
    and every it in obstacles { clears(line, sections, it) }
}

// Whether the cigar clears an obstacle's tallest estimate, at every meter from edge to edge.
pub spec fn clears(line: Line, sections: Int, it: Obstacle) -> Bool {
  every meter in it.distance..=it.distance + it.depth {
    passes_over(line, sections, meter, it.tallest)
  }
}

// Whether the cigar clears something that's this many meters away, and this many meters tall.
pub spec fn passes_over(line: Line, sections: Int, distance: Int, height: Int) -> Bool {
  is_clear_at(line, sections, distance, 100 * height)
}

// The same, for a height in centimeters.
spec fn is_clear_at(line: Line, sections: Int, distance: Int, centimeters: Int) -> Bool {
  0 < distance < line.ground.size - 1
    and is_clear(
      distance,
      line.ground.size - 1 - distance,
      line.roof + 150 * sections,
      line.relay,
      line.ground[distance] + centimeters,
    )
}

// The fewest sections that will do, even if that's more than anyone could put up.
pub fn Line.sections_needed(self, obstacles: [Obstacle]) -> Int {
  require obstacles.all(it => it.far_edge() < @length())
  claim result >= 0
  claim every sections: Int {
    (sections >= 0 and will_do(self, obstacles, sections)) == (sections >= result)
  }

  var needed = 0
  for distance in 1..@length() { needed = max(needed, @sections_over(distance, 0)) }
  for it in obstacles { needed = max(needed, @sections_for(it)) }

  needed
}

// The fewest sections that clear one thing, whose distance and height are in meters.
pub fn Line.sections_over(self, distance: Int, height: Int) -> Int {
  require 0 < distance < @length()
  claim result >= 0
  claim every sections: Int {
    (sections >= 0 and passes_over(self, sections, distance, height)) == (sections >= result)
  }

  max(0, (@antenna_over(distance, height) - @roof).ceil_div(section_length))
}

// The lowest altitude for the antenna that clears it.
pub fn Line.antenna_over(self, distance: Int, height: Int) -> Int {
  claim every sections: Int {
    passes_over(self, sections, distance, height) == (@roof + 150 * sections >= result)
  }

  lowest_antenna(@station(distance), @relay, @ground[distance] + height * 100)
}

// The sections that an obstacle calls for, taken alone, which is as many as its worst meter does.
pub fn Line.sections_for(self, obstacle: Obstacle) -> Int {
  claim result >= 0
  claim every sections: Int {
    (sections >= 0 and clears(self, sections, obstacle)) == (sections >= result)
  }

  var needed = 0
  for meter in obstacle.distance..=obstacle.far_edge() {
    needed = max(needed, @sections_over(meter, obstacle.tallest))
  }

  needed
}

pub fn Line.needs_as_many(self, one: Obstacle, other: Obstacle) -> Bool {
  claim result == is_as_hard(self, one, other)

  @sections_for(one) >= @sections_for(other)
}

// The obstacle that calls for the most sections.
pub fn Line.worst_of(self, obstacles: [Obstacle]) -> Obstacle? {
  claim (result is none) == obstacles.is_empty()
  claim if result is some(worst) {
    obstacles.has(worst) and every it in obstacles { @sections_for(it) <= @sections_for(worst) }
  }

  try obstacles.max_by(it => @sections_for(it))
}

// The least centimeters between an obstacle's tallest estimate and the cigar, or the most that it
// pokes in.
pub fn Line.room_over(self, obstacle: Obstacle, sections: Int) -> Int {
  claim (result >= 0) == clears(self, sections, obstacle)

  // It could grow by just that much, and still be clear.
  claim every meter in obstacle.distance..=obstacle.far_edge() {
    is_clear_at(self, sections, meter, 100 * obstacle.tallest + result)
  }

  claim any meter in obstacle.distance..=obstacle.far_edge() {
    not is_clear_at(self, sections, meter, 100 * obstacle.tallest + result + 1)
  }

  tightest = obstacle.meters().min_by(meter => @room_at(obstacle, sections, meter))
    else panic("an obstacle stands somewhere")
  @room_at(obstacle, sections, tightest)
}

fn Line.room_at(self, obstacle: Obstacle, sections: Int, meter: Int) -> Int {
  claim every growth: Int {
    is_clear_at(self, sections, meter, 100 * obstacle.tallest + growth) == (growth <= result)
  }

  room(@station(meter), @antenna(sections), @relay, @top_of(obstacle, meter))
}

// No mast clears `one` that doesn't clear `other`, so it calls for at least as many sections.
pub spec fn is_as_hard(line: Line, one: Obstacle, other: Obstacle) -> Bool {
  every sections: Int {
    if sections >= 0 and clears(line, sections, one) { clears(line, sections, other) }
  }
}

pub proof fn taller_is_as_hard(line: Line, high: Obstacle, low: Obstacle) {
  require low.distance == high.distance and low.depth == high.depth and low.tallest <= high.tallest
  claim is_as_hard(line, high, low)

  lower_is_passed(line)
}

// A mast that clears something also clears anything lower in its place.
pub proof fn lower_is_passed(line: Line) {
  claim every sections: Int, meter: Int, high: Int, low: Int {
    if low <= high and passes_over(line, sections, meter, high) {
      passes_over(line, sections, meter, low)
    }
  }

  prove every sections: Int, meter: Int, high: Int, low: Int {
    if low <= high and passes_over(line, sections, meter, high) {
      passes_over(line, sections, meter, low)
    }
  } by {
    if low <= high and 0 < meter < line.length() {
      (antenna, ground) = (line.roof + 150 * sections, line.ground[meter])
      lower_is_clear(
        meter,
        line.length() - meter,
        antenna,
        line.relay,
        ground + 100 * high,
        ground + 100 * low,
      )
    }
  }
}
