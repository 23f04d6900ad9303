// All that the villager has told the page: where her roof is, and what she sees from it.
import json { Json }
import ./network { Relay }
import ./obstacle { Kind, Obstacle }
import ./plan { Course, Spot }
import ./roof { Roof, RoofHeight, is_free }

pub data Sighting is Json { toward: Relay, obstacle: Obstacle }
pub data Question is Json { toward: Relay, kind: Kind }

// In meters. An obstacle counts on every line that comes this near to it.
const reach = 2

// The obstacle as it stands on the line from the roof to a relay, if any of it counts there.
pub fn Sighting.on_line_to(self, relay: Relay, roof: Roof) -> Obstacle? {
  spec own_way = Course(roof.spot, @toward.spot())
  spec way = Course(roof.spot, relay.spot())
  claim if @toward == relay { result == @obstacle }

  // It runs from the first of its meters that count there to the last.
  claim if @toward != relay {
    every meter in @obstacle.distance..=@obstacle.far_edge() {
      if counted_at(meter, own_way, way) is some(at) {
        result is some(it) and it.distance <= at <= it.far_edge()
      }
    }
  }

  claim if @toward != relay and result is some(it) {
    it.is_like(@obstacle)
      and (any meter in @obstacle.distance..=@obstacle.far_edge() {
        counted_at(meter, own_way, way) == it.distance
      })
      and (any meter in @obstacle.distance..=@obstacle.far_edge() {
        counted_at(meter, own_way, way) == it.far_edge()
      })
  }

  if @toward == relay { return @obstacle }
  (own, course) = (Course(roof.spot, @toward.spot()), Course(roof.spot, relay.spot()))
  @obstacle.moved_to(@obstacle.meters().filter_map(meter => counted_at(meter, own, course)))
}

// Where something that's this many meters along its `own` line stands on another from the same
// roof, if it counts there.
pub fn counted_at(meter: Int, own: Course, other: Course) -> Int? {
  spec place = own.point_at(meter)
  claim (result is not none)
    == (not own.faces_away_from(other) and (meter <= 2 or other.gap_to(place.0, place.1) <= 2.0))
  claim if result is some(at) {
    at == max(1, min(other.locate(place.0, place.1).0, other.length - 1))
  }

  if own.faces_away_from(other) { return none }
  (x, y) = own.point_at(meter)

  // Every line starts at the roof, and her own figure for how far that is has no rounding in it.
  if not (meter <= reach or other.gap_to(x, y) <= F64(reach)) { return none }

  // One that's beside or just past an end counts at the nearest meter that's between the two.
  other.locate(x, y).0.clamp(1, other.length - 1)
}

// It's the same answer as `other`, or that answer lengthened at either edge.
pub spec fn Sighting.takes_in(self, other: Sighting) -> Bool {
  @toward == other.toward and @obstacle.takes_in(other.obstacle)
}

pub type Survey {
  pub readonly roof: Roof,
  pub readonly sightings: List<Sighting>,
  // The questions to which she has said "that's all". Silence never counts as a clear line.
  pub readonly answered: List<Question>,
}
  // Every obstacle is between the roof and its relay.
  claim every it in @sightings {
    it.obstacle.distance + it.obstacle.depth < @roof.distance_to(it.toward)
  }
  // What was seen from one roof is never used for another, whichever method moves it.
  claim every method {
    @roof.spot == old @roof.spot or (@sightings.is_empty() and @answered.is_empty())
  }

pub Survey is Json

pub fn Survey.new(roof: Roof) -> Survey {
  claim result.roof == roof and not result.has_answers()

  Survey { roof, sightings: [], answered: [] }
}

pub fn Survey.has_answers(self) -> Bool {
  claim result == (@sightings.size + @answered.size > 0)

  not @sightings.is_empty() or not @answered.is_empty()
}

// All that counts on the line to a relay, whichever relay it was stated toward. If two answers come
// to the same thing there, it's given once.
pub fn Survey.obstacles_toward(self, relay: Relay) -> List<Obstacle> {
  claim every seen in @sightings { seen.on_line_to(relay, @roof) returns _ }
  claim every seen in @sightings {
    if seen.on_line_to(relay, @roof) is some(it) { result.has(it) }
  }

  claim every it in result {
    any seen in @sightings { seen.on_line_to(relay, @roof) == it }
  }

  var found = List<Obstacle>()
  for seen in @sightings {
    if seen.on_line_to(relay, @roof) is some(it) { found.push_unique(it) }
  }

  found
}

// The first kind of obstacle that she hasn't finished telling about.
pub fn Survey.next_question(self, relay: Relay) -> Kind? {
  claim (result is none) == every kind: Kind { @answered.has(Question { toward: relay, kind }) }
  claim if result is some(next) {
    not @answered.has(Question { toward: relay, kind: next }) and every kind: Kind {
      if Int(kind) < Int(next) { @answered.has(Question { toward: relay, kind }) }
    }
  }

  Kind.all.first_where(kind => not @answered.has(Question { toward: relay, kind }))
}

// A relay's own site is refused.
pub fn Survey.move_roof(edit self, spot: Spot) {
  // What was seen from one roof is never used for another.
  claim identical(self, old self) or (@roof.spot == spot and not @has_answers())
  claim if is_free(spot) { @roof.spot == spot }
  claim if spot == old @roof.spot or not is_free(spot) { identical(self, old self) }
  claim @roof.height == old @roof.height

  if spot == @roof.spot or not is_free(spot) { return }

  // allow(slow-guard): There are only eight relays.
  self = Survey(Roof { spot, height: @roof.height })
}

// Obstacles are measured from their own ground, so the answers still hold.
pub fn Survey.set_roof_height(edit self, height: RoofHeight) {
  claim @sightings == old @sightings and @answered == old @answered
  claim @roof.height == height and @roof.spot == old @roof.spot

  @roof.height = height  // allow(slow-guard): There are only eight relays.
}

// The survey once her roof has this place and this height.
pub fn Survey.with_roof(take self, to: Roof) -> Survey {
  claim result.roof == to
  claim if to.spot == old @roof.spot {
    result.sightings == old @sightings and result.answered == old @answered
  } else {
    not result.has_answers()
  }

  @move_roof(to.spot)
  @set_roof_height(to.height)
  self
}

// An obstacle that reaches the relay is refused, and one that's there already isn't
// repeated.
pub fn Survey.add(edit self, sighting: Sighting) {
  spec fits = sighting.obstacle.far_edge() < (old @roof).distance_to(sighting.toward)
  claim if fits and not (old @sightings).has(sighting) {
    @sightings == old @sightings + [sighting]
  } else {
    @sightings == old @sightings
  }

  claim @roof == old @roof and @answered == old @answered

  if sighting.obstacle.far_edge() >= @roof.distance_to(sighting.toward) { return }
  if not @sightings.has(sighting) { @sightings.push(sighting) }
}

pub fn Survey.remove(edit self, sighting: Sighting) {
  claim @sightings == (old @sightings).filter(it => it != sighting)
  claim @roof == old @roof and @answered == old @answered

  @sightings.retain(it => it != sighting)
}

pub fn Survey.finish(edit self, question: Question) {
  claim every it: Question {
    @answered.has(it) == (it == question or (old @answered).has(it))
  }

  claim @roof == old @roof and @sightings == old @sightings

  if not @answered.has(question) { @answered.push(question) }
}

pub fn Survey.reopen(edit self, question: Question) {
  claim every it: Question {
    @answered.has(it) == (it != question and (old @answered).has(it))
  }

  claim @roof == old @roof and @sightings == old @sightings

  @answered.retain(it => it != question)
}
