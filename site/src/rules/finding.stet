// Finding what the plan and her other answers put on a line. suggesting.stet chooses which to list.
import ./landmarks { Landmark }
import ./mast { Line, passes_over }
import ./network { Relay }
import ./obstacle { Obstacle }
import ./plan { Course }
import ./suggestion { Suggestion }
import ./survey { Answer, Survey, counted_at }

// In meters. A house in a wood is taken to have this much open yard round it.
const yard = 10

// In meters. Something that she saw toward one relay is taken to spread this far each way.
const spread = 15

// All that the plan, and then her answers toward other relays, put on the line.
pub fn possible_suggestions(relay: Relay, survey: Survey) -> List<Suggestion> {
  spec way = Course(survey.roof.spot, relay.spot())
  claim every landmark: Landmark { is_found(result, landmark, landmark.tallest, way) }
  claim every landmark: Landmark, it: Obstacle {
    if corrects(it, landmark, survey) { is_found(result, landmark, it.tallest, way) }
  }

  claim every answer in survey.answers {
    if answer.toward != relay and from_answer(answer, way) is some(suggestion) {
      result.has(suggestion)
    }
  }

  claim every suggestion in result {
    (any landmark: Landmark { stands_for(suggestion, landmark, way, survey) })
      or any answer in survey.answers {
        answer.toward != relay and from_answer(answer, way) == suggestion
      }
  }

  course = Course(survey.roof.spot, relay.spot())
  from_plan(course, survey)
    + survey.answers.filter(it => it.toward != relay).filter_map(it => from_answer(it, course))
}

fn from_plan(course: Course, survey: Survey) -> List<Suggestion> {
  claim every landmark: Landmark { is_found(result, landmark, landmark.tallest, course) }
  claim every landmark: Landmark, it: Obstacle {
    if corrects(it, landmark, survey) { is_found(result, landmark, it.tallest, course) }
  }

  claim every suggestion in result {
    any landmark: Landmark { stands_for(suggestion, landmark, course, survey) }
  }

  found = Landmark.all.filter_map(landmark => from_landmark(landmark, course, survey))
  prove every landmark: Landmark, it: Obstacle {
    if corrects(it, landmark, survey) { is_found(found, landmark, it.tallest, course) }
  } by {
    prove Landmark.all.has(landmark)
    if from_landmark(landmark, course, survey) is some(suggestion) {
      prove found.has(suggestion) and spans(suggestion.obstacle, landmark, course)
      prove is_tall_enough(suggestion.obstacle.tallest, landmark, survey)
    }
  }

  prove every landmark: Landmark { is_found(found, landmark, landmark.tallest, course) } by {
    prove Landmark.all.has(landmark)
    if from_landmark(landmark, course, survey) is some(suggestion) {
      prove found.has(suggestion) and spans(suggestion.obstacle, landmark, course)
    }
  }

  found
}

fn from_landmark(landmark: Landmark, course: Course, survey: Survey) -> Suggestion? {
  claim (result is not none) == crosses(landmark, course)
  claim if result is some(suggestion) { stands_for(suggestion, landmark, course, survey) }

  marked = try crossing(landmark, course)
  suggestion = Suggestion {
    source: :plan(landmark),
    place_start: marked.distance,
    place_end: marked.far_edge(),
    obstacle: marked,
  }

  hers = taller_correction(landmark, survey) else return suggestion
  obstacle = Obstacle { ..marked, shortest: hers.shortest, tallest: hers.tallest }
  Suggestion { ..suggestion, source: :corrected(landmark), obstacle }
}

// The landmark as the plan has it, from its first meter on the line to its last.
fn crossing(landmark: Landmark, course: Course) -> Obstacle? {
  claim (result is not none) == crosses(landmark, course)
  claim if result is some(it) {
    spans(it, landmark, course)
      and (it.shortest, it.tallest) == (landmark.shortest, landmark.tallest)
  }

  inside = List.filled_by(course.length, meter => meter).filter(meter => {
    (x, y) = course.point_at(meter)
    meter >= yard and landmark.covers(x, y)
  })

  prove every meter in inside { is_in(landmark, course, meter) }
  prove every meter in 0..course.length {
    if is_in(landmark, course, meter) { inside.has(meter) }
  }

  Obstacle {
    kind: landmark.kind,
    distance: yard,
    shortest: landmark.shortest,
    tallest: landmark.tallest,
  }.moved_to(inside)
}

// Her tallest correction of the landmark on any line, if that's taller than the plan.
fn taller_correction(landmark: Landmark, survey: Survey) -> Obstacle? {
  claim if result is some(top) {
    top.tallest > landmark.tallest
      and corrects(top, landmark, survey)
      and is_tall_enough(top.tallest, landmark, survey)
  } else {
    is_tall_enough(landmark.tallest, landmark, survey)
  }

  // Going along every line is slow, and most of the time she has said nothing taller.
  if not survey.answers.any(
    it => it.obstacle.kind == landmark.kind and it.obstacle.tallest > landmark.tallest
  ) {
    return none
  }

  corrections = Relay.all.flat_map(relay => corrections_toward(relay, landmark, survey))
  prove every relay: Relay, it: Obstacle {
    if corrects_toward(relay, it, landmark, survey) { corrections.has(it) }
  } by {
    prove Relay.all.has(relay)
    own = corrections_toward(relay, landmark, survey)
    prove every one in own { corrections.has(one) }
  }

  top = try corrections.max_by(it => (it.tallest, it.shortest))
  if top.tallest > landmark.tallest { top } else { none }
}

fn corrections_toward(relay: Relay, landmark: Landmark, survey: Survey) -> List<Obstacle> {
  claim every it: Obstacle {
    result.has(it) == corrects_toward(relay, it, landmark, survey)
  }

  marked = crossing(landmark, Course(survey.roof.spot, relay.spot())) else return []
  survey.obstacles_toward(relay).filter(it => it.coincides_with(marked))
}

// The meters of an answer that are alongside the line make one suggestion, from the first to the
// last.
fn from_answer(answer: Answer, course: Course) -> Suggestion? {
  spec way = Course(course.from, answer.toward.spot())
  spec stated = answer.obstacle
  claim every meter in stated.distance..=stated.far_edge() {
    if alongside_at(meter, way, course) is some(at) {
      result is some(suggestion)
        and suggestion.obstacle.distance <= at <= suggestion.obstacle.far_edge()
    }
  }

  claim if result is some(suggestion) {
    suggestion.source == :stated_toward(answer.toward)
      and suggestion.obstacle.is_like(stated)
      and (suggestion.place_start, suggestion.place_end)
        == (suggestion.obstacle.distance - 15, suggestion.obstacle.far_edge() + 15)
      and (any meter in stated.distance..=stated.far_edge() {
        alongside_at(meter, way, course) == suggestion.obstacle.distance
      })
      and (any meter in stated.distance..=stated.far_edge() {
        alongside_at(meter, way, course) == suggestion.obstacle.far_edge()
      })
  }

  own = Course(course.from, answer.toward.spot())
  placed = answer.obstacle.meters().filter_map(meter => alongside_at(meter, own, course))
  obstacle = try answer.obstacle.moved_to(placed)
  Suggestion {
    source: :stated_toward(answer.toward),
    place_start: obstacle.distance - spread,
    place_end: obstacle.far_edge() + spread,
    obstacle,
  }
}

// Where something that's this many meters along its `own` line is suggested on another, if it's
// near that line but doesn't count there.
fn alongside_at(meter: Int, own: Course, other: Course) -> Int? {
  spec located = other.locate(own.point_at(meter).0, own.point_at(meter).1)
  claim (result is none)
    == (counted_at(meter, own, other) is not none
      or located.1 > 15.0
      or located.0 <= 0
      or located.0 >= other.length)
  claim if result is some(at) { at == located.0 }

  (x, y) = own.point_at(meter)
  (distance, aside) = other.locate(x, y)
  if aside > F64(spread) or not (0 < distance < other.length) { return none }
  if counted_at(meter, own, other) is none { distance } else { none }
}

// If the line crosses the landmark, that's found from edge to edge, and at least this tall.
pub spec fn is_found(found: [Suggestion], landmark: Landmark, height: Int, course: Course) -> Bool {
  not crosses(landmark, course) or any suggestion in found {
    suggestion.obstacle.tallest >= height and spans(suggestion.obstacle, landmark, course)
  }
}

// The suggestion is all of the landmark that's on the line. It's as tall as the plan and all her
// corrections make it, and says truly whose heights it has.
spec fn stands_for(
  suggestion: Suggestion,
  landmark: Landmark,
  course: Course,
  survey: Survey,
) -> Bool {
  opaque
  it = suggestion.obstacle
  is_the_plans = suggestion.source == :plan(landmark)
    and (it.shortest, it.tallest) == (landmark.shortest, landmark.tallest)
  is_hers = suggestion.source == :corrected(landmark)
    and it.tallest > landmark.tallest
    and any hers: Obstacle { corrects(hers, landmark, survey) and hers.is_like(it) }

  (is_the_plans or is_hers)
    and is_tall_enough(it.tallest, landmark, survey)
    and spans(it, landmark, course)
    and (suggestion.place_start, suggestion.place_end) == (it.distance, it.far_edge())
}

// None of her corrections of the landmark is taller than this.
spec fn is_tall_enough(height: Int, landmark: Landmark, survey: Survey) -> Bool {
  every it: Obstacle {
    if corrects(it, landmark, survey) { it.tallest <= height }
  }
}

pub spec fn corrects(it: Obstacle, landmark: Landmark, survey: Survey) -> Bool {
  any relay: Relay { corrects_toward(relay, it, landmark, survey) }
}

spec fn corrects_toward(relay: Relay, it: Obstacle, landmark: Landmark, survey: Survey) -> Bool {
  survey.obstacles_toward(relay).has(it)
    and spans(it, landmark, Course(survey.roof.spot, relay.spot()))
}

// It has the landmark's kind, and its edges are the landmark's first and last meters on the line.
pub spec fn spans(it: Obstacle, landmark: Landmark, course: Course) -> Bool {
  it.kind == landmark.kind
    and is_in(landmark, course, it.distance)
    and is_in(landmark, course, it.far_edge())
    and every meter in 0..course.length {
      if is_in(landmark, course, meter) { it.distance <= meter <= it.far_edge() }
    }
}

pub spec fn runs_into(
  landmark: Landmark,
  height: Int,
  course: Course,
  line: Line,
  sections: Int,
) -> Bool {
  any meter in 0..course.length {
    is_in(landmark, course, meter) and not passes_over(line, sections, meter, height)
  }
}

spec fn crosses(landmark: Landmark, course: Course) -> Bool {
  any meter in 0..course.length { is_in(landmark, course, meter) }
}

// The first 10 m are her yard, and no part of anything that's marked.
spec fn is_in(landmark: Landmark, course: Course, meter: Int) -> Bool {
  10 <= meter < course.length
    and landmark.covers(course.point_at(meter).0, course.point_at(meter).1)
}
