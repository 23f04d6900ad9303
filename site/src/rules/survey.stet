// All that the villager has told the page: where her roof is, and what she sees from it.
import json { Json }
import ./network { Relay }
import ./obstacle { Kind, Obstacle }
import ./plan { Course, Spot }
import ./roof { Roof, RoofHeight, is_free }

// An obstacle that she has saved, as it stands on the line to the relay that she stated it toward.
// On another relay's line it may count as an obstacle with other edges.
pub data Answer is Json { toward: Relay, obstacle: Obstacle }

pub data Question is Json { toward: Relay, kind: Kind }

// In meters. An obstacle counts on every line that comes this near to it.
const reach = 2

// The obstacle as it stands on the line from the roof to a relay, if any of it counts there.
pub fn Answer.obstacle_toward(self, relay: Relay, roof: Roof) -> Obstacle? {
  spec own_way = Course(roof.spot, @toward.spot())
  spec way = Course(roof.spot, relay.spot())
  claim if @toward == relay { result == @obstacle }

  // It runs from the first of its meters that count there to the last.
  claim if @toward != relay {
    every meter in @obstacle.distance..=@obstacle.far_edge() {
      if counted_at(meter, own_way, way) is some(at) {
        result is some(it) and it.distance <= at <= it.far_edge()
      }
    }
  }

  claim if @toward != relay and result is some(it) {
    it.is_like(@obstacle)
      and (any meter in @obstacle.distance..=@obstacle.far_edge() {
        counted_at(meter, own_way, way) == it.distance
      })
      and (any meter in @obstacle.distance..=@obstacle.far_edge() {
        counted_at(meter, own_way, way) == it.far_edge()
      })
  }

  if @toward == relay { return @obstacle }
  (own, course) = (Course(roof.spot, @toward.spot()), Course(roof.spot, relay.spot()))
  @obstacle.moved_to(@obstacle.meters().filter_map(meter => counted_at(meter, own, course)))
}

// Where something that's this many meters along its `own` line stands on another from the same
// roof, if it counts there.
pub fn counted_at(meter: Int, own: Course, other: Course) -> Int? {
  spec place = own.point_at(meter)
  claim (result is not none)
    == (not own.faces_away_from(other) and (meter <= 2 or other.gap_to(place.0, place.1) <= 2.0))
  claim if result is some(at) {
    at == max(1, min(other.locate(place.0, place.1).0, other.length - 1))
  }

  if own.faces_away_from(other) { return none }
  (x, y) = own.point_at(meter)

  // Every line starts at the roof, and her own figure for how far that is has no rounding in it.
  if not (meter <= reach or other.gap_to(x, y) <= F64(reach)) { return none }

  // One that's beside or just past an end counts at the nearest meter that's between the two.
  other.locate(x, y).0.clamp(1, other.length - 1)
}

// It's the same answer as `other`, or that answer lengthened at either edge.
pub spec fn Answer.takes_in(self, other: Answer) -> Bool {
  @toward == other.toward and @obstacle.takes_in(other.obstacle)
}

pub type Survey {
  pub readonly roof: Roof,
  pub readonly answers: List<Answer>,
  // The questions to which she has said "that's all". Silence never counts as a clear line.
  pub readonly finished: List<Question>,
}
  // Every obstacle is between the roof and its relay.
  claim every it in @answers {
    it.obstacle.distance + it.obstacle.depth < @roof.distance_to(it.toward)
  }
  // What was seen from one roof is never used for another, whichever method moves it.
  claim every method {
    @roof.spot == old @roof.spot or (@answers.is_empty() and @finished.is_empty())
  }

// Saved notebooks have these fields under their first names.
pub Survey is Json {
  answers as "sightings"
  finished as "answered"
}

pub fn Survey.new(roof: Roof) -> Survey {
  claim result.roof == roof and not result.has_begun()

  Survey { roof, answers: [], finished: [] }
}

// Whether she has said anything that moving the roof would clear.
pub fn Survey.has_begun(self) -> Bool {
  claim result == (@answers.size + @finished.size > 0)

  not @answers.is_empty() or not @finished.is_empty()
}

// All that counts on the line to a relay, whichever relay it was stated toward. If two answers come
// to the same thing there, it's given once.
pub fn Survey.obstacles_toward(self, relay: Relay) -> List<Obstacle> {
  claim every answer in @answers { answer.obstacle_toward(relay, @roof) returns _ }
  claim every answer in @answers {
    if answer.obstacle_toward(relay, @roof) is some(it) { result.has(it) }
  }

  claim every it in result {
    any answer in @answers { answer.obstacle_toward(relay, @roof) == it }
  }

  var found = List<Obstacle>()
  for answer in @answers {
    if answer.obstacle_toward(relay, @roof) is some(it) { found.push_unique(it) }
  }

  found
}

// The first kind of obstacle that she hasn't finished telling about.
pub fn Survey.next_question(self, relay: Relay) -> Kind? {
  claim (result is none) == every kind: Kind { @finished.has(Question { toward: relay, kind }) }
  claim if result is some(next) {
    not @finished.has(Question { toward: relay, kind: next }) and every kind: Kind {
      if Int(kind) < Int(next) { @finished.has(Question { toward: relay, kind }) }
    }
  }

  Kind.all.first_where(kind => not @finished.has(Question { toward: relay, kind }))
}

// A relay's own site is refused.
pub fn Survey.move_roof(edit self, spot: Spot) {
  // What was seen from one roof is never used for another.
  claim identical(self, old self) or (@roof.spot == spot and not @has_begun())
  claim if is_free(spot) { @roof.spot == spot }
  claim if spot == old @roof.spot or not is_free(spot) { identical(self, old self) }
  claim @roof.height == old @roof.height

  if spot == @roof.spot or not is_free(spot) { return }

  // allow(slow-guard): There are only eight relays.
  self = Survey(Roof { spot, height: @roof.height })
}

// Obstacles are measured from their own ground, so the answers still hold.
pub fn Survey.set_roof_height(edit self, height: RoofHeight) {
  claim @answers == old @answers and @finished == old @finished
  claim @roof.height == height and @roof.spot == old @roof.spot

  @roof.height = height  // allow(slow-guard): There are only eight relays.
}

// The survey once her roof has this place and this height.
pub fn Survey.with_roof(take self, to: Roof) -> Survey {
  claim result.roof == to
  claim if to.spot == old @roof.spot {
    result.answers == old @answers and result.finished == old @finished
  } else {
    not result.has_begun()
  }

  @move_roof(to.spot)
  @set_roof_height(to.height)
  self
}

// An obstacle that reaches the relay is refused, and one that's there already isn't
// repeated.
pub fn Survey.add(edit self, answer: Answer) {
  spec fits = answer.obstacle.far_edge() < (old @roof).distance_to(answer.toward)
  claim if fits and not (old @answers).has(answer) {
    @answers == old @answers + [answer]
  } else {
    @answers == old @answers
  }

  claim @roof == old @roof and @finished == old @finished

  if answer.obstacle.far_edge() >= @roof.distance_to(answer.toward) { return }
  if not @answers.has(answer) { @answers.push(answer) }
}

pub fn Survey.remove(edit self, answer: Answer) {
  claim @answers == (old @answers).filter(it => it != answer)
  claim @roof == old @roof and @finished == old @finished

  @answers.retain(it => it != answer)
}

pub fn Survey.finish(edit self, question: Question) {
  claim every it: Question {
    @finished.has(it) == (it == question or (old @finished).has(it))
  }

  claim @roof == old @roof and @answers == old @answers

  if not @finished.has(question) { @finished.push(question) }
}

pub fn Survey.reopen(edit self, question: Question) {
  claim every it: Question {
    @finished.has(it) == (it != question and (old @finished).has(it))
  }

  claim @roof == old @roof and @answers == old @answers

  @finished.retain(it => it != question)
}
