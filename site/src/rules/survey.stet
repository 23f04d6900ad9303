// All that the villager has told the page: where her roof is, and what she sees from it.
import json { Json }
import ./network { Relay }
import ./obstacle { Kind, Obstacle }
import ./plan { Course, Spot }
import ./roof { Roof, RoofHeight, is_free }

pub data Sighting is Json { toward: Relay, obstacle: Obstacle }
pub data Question is Json { toward: Relay, kind: Kind }

// In meters. An obstacle counts on every line that comes this near to it.
const reach = 2

// Where it stands on the plan, when it's seen from this spot.
pub fn Sighting.place(self, from: Spot) -> (F64, F64) {
  Course(from, @toward.spot()).point_at(@obstacle.distance)
}

// The obstacle as it stands on the line from the roof to a relay, if it counts there.
pub fn Sighting.on_line_to(self, relay: Relay, roof: Roof) -> Obstacle? {
  spec way = Course(roof.spot, relay.spot())
  spec place = @place(roof.spot)
  claim (result is not none)
    == (@toward == relay
      or (not Course(roof.spot, @toward.spot()).faces_away_from(way)
        and (@obstacle.distance <= 2 or way.gap_to(place.0, place.1) <= 2.0)))
  claim if @toward == relay { result == @obstacle }
  claim if @toward != relay and result is some(it) {
    it == Obstacle { ..@obstacle, distance: it.distance }
      and it.distance == max(1, min(way.locate(place.0, place.1).0, way.length - 1))
  }

  if @toward == relay { return @obstacle }
  course = Course(roof.spot, relay.spot())
  if Course(roof.spot, @toward.spot()).faces_away_from(course) { return none }
  (x, y) = @place(roof.spot)

  // Every line starts at the roof, and her own figure for how far that is has no rounding in it.
  if not (@obstacle.distance <= reach or course.gap_to(x, y) <= F64(reach)) { return none }

  // One that's beside or just past an end counts at the nearest meter that's between the two.
  Obstacle { ..@obstacle, distance: course.locate(x, y).0.clamp(1, course.length - 1) }
}

pub type Survey {
  pub readonly roof: Roof,
  pub readonly sightings: List<Sighting>,
  // The questions to which she has said "that's all". Silence never counts as a clear line.
  pub readonly answered: List<Question>,
}
  // Every obstacle is between the roof and its relay.
  claim every it in @sightings { it.obstacle.distance < @roof.distance_to(it.toward) }
  // What was seen from one roof is never used for another, whichever method moves it.
  claim every method {
    @roof.spot == old @roof.spot or (@sightings.is_empty() and @answered.is_empty())
  }

pub Survey is Json

pub fn Survey.new(roof: Roof) -> Survey {
  claim result.roof == roof and not result.has_answers()

  Survey { roof, sightings: [], answered: [] }
}

pub fn Survey.has_answers(self) -> Bool {
  claim result == (@sightings.size + @answered.size > 0)

  not @sightings.is_empty() or not @answered.is_empty()
}

// All that counts on the line to a relay, whichever relay it was stated toward. If two answers come
// to the same thing there, it's given once.
pub fn Survey.obstacles_toward(self, relay: Relay) -> List<Obstacle> {
  claim every seen in @sightings {
    if seen.on_line_to(relay, @roof) is some(it) { result.has(it) }
  }

  claim every it in result {
    any seen in @sightings { seen.on_line_to(relay, @roof) == it }
  }

  var found = List<Obstacle>()
  for seen in @sightings {
    if seen.on_line_to(relay, @roof) is some(it) { found.push_unique(it) }
  }

  found
}

// The first kind of obstacle that she hasn't finished telling about.
pub fn Survey.next_question(self, relay: Relay) -> Kind? {
  claim (result is none) == every kind: Kind { @answered.has(Question { toward: relay, kind }) }
  claim if result is some(next) {
    not @answered.has(Question { toward: relay, kind: next }) and every kind: Kind {
      if Int(kind) < Int(next) { @answered.has(Question { toward: relay, kind }) }
    }
  }

  Kind.all.first_where(kind => not @answered.has(Question { toward: relay, kind }))
}

// A relay's own site is refused.
pub fn Survey.move_roof(edit self, spot: Spot) {
  // What was seen from one roof is never used for another.
  claim identical(self, old self) or (@roof.spot == spot and not @has_answers())
  claim if is_free(spot) { @roof.spot == spot }
  claim if spot == old @roof.spot or not is_free(spot) { identical(self, old self) }
  claim @roof.height == old @roof.height

  if spot == @roof.spot or not is_free(spot) { return }

  // allow(slow-guard): There are only eight relays.
  self = Survey(Roof { spot, height: @roof.height })
}

// Obstacles are measured from their own ground, so the answers still hold.
pub fn Survey.set_roof_height(edit self, height: RoofHeight) {
  claim @sightings == old @sightings and @answered == old @answered
  claim @roof.height == height and @roof.spot == old @roof.spot

  @roof.height = height  // allow(slow-guard): There are only eight relays.
}

// The survey once her roof has this place and this height.
pub fn Survey.with_roof(take self, to: Roof) -> Survey {
  claim result.roof == to
  claim if to.spot == old @roof.spot {
    result.sightings == old @sightings and result.answered == old @answered
  } else {
    not result.has_answers()
  }

  @move_roof(to.spot)
  @set_roof_height(to.height)
  self
}

// An obstacle that's at or beyond the relay is refused, and one that's there already isn't
// repeated.
pub fn Survey.add(edit self, sighting: Sighting) {
  spec fits = sighting.obstacle.distance < (old @roof).distance_to(sighting.toward)
  claim if fits and not (old @sightings).has(sighting) {
    @sightings == old @sightings + [sighting]
  } else {
    @sightings == old @sightings
  }

  claim @roof == old @roof and @answered == old @answered

  if sighting.obstacle.distance >= @roof.distance_to(sighting.toward) { return }
  if not @sightings.has(sighting) { @sightings.push(sighting) }
}

pub fn Survey.remove(edit self, sighting: Sighting) {
  claim @sightings == (old @sightings).filter(it => it != sighting)
  claim @roof == old @roof and @answered == old @answered

  @sightings.retain(it => it != sighting)
}

pub fn Survey.finish(edit self, question: Question) {
  claim every it: Question {
    @answered.has(it) == (it == question or (old @answered).has(it))
  }

  claim @roof == old @roof and @sightings == old @sightings

  if not @answered.has(question) { @answered.push(question) }
}

pub fn Survey.reopen(edit self, question: Question) {
  claim every it: Question {
    @answered.has(it) == (it != question and (old @answered).has(it))
  }

  claim @roof == old @roof and @sightings == old @sightings

  @answered.retain(it => it != question)
}
