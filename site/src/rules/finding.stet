// Finding what the plan and her other answers put on a line. hints.stet chooses which to list.
import ./hints { Hint, Source }
import ./landmarks { Landmark }
import ./mast { Line, passes_over }
import ./network { Relay }
import ./obstacle { Height, Obstacle }
import ./plan { Course }
import ./roof { Roof }
import ./survey { Sighting, Survey, counted_at }

// In meters. A house in a wood is taken to have this much open yard round it.
const yard = 10

// In meters. Something that she saw toward one relay is taken to spread this far each way.
const spread = 15

// All that the plan, and then her answers toward other relays, put on the line.
pub fn possible_hints(relay: Relay, survey: Survey, line: Line) -> List<Hint> {
  spec way = Course(survey.roof.spot, relay.spot())
  claim every landmark: Landmark { is_fully_found(result, landmark, relay, survey, line) }
  claim every seen in survey.sightings {
    if seen.toward != relay and from_sighting(seen, way) is some(hint) { result.has(hint) }
  }

  claim every hint in result {
    (any landmark: Landmark { stands_for(hint, landmark, relay, survey, line) })
      or any seen in survey.sightings { seen.toward != relay and from_sighting(seen, way) == hint }
  }

  marked = Landmark.all.flat_map(landmark => from_landmark(landmark, relay, survey, line))
  prove every hint in marked {
    any landmark: Landmark { stands_for(hint, landmark, relay, survey, line) }
  }

  course = Course(survey.roof.spot, relay.spot())
  found = marked
    + survey.sightings.filter(it => it.toward != relay).filter_map(it => from_sighting(it, course))
  prove every landmark: Landmark { is_fully_found(found, landmark, relay, survey, line) } by {
    prove Landmark.all.has(landmark)
    own = from_landmark(landmark, relay, survey, line)
    prove every hint in own { found.has(hint) }
  }

  found
}

// The landmark with the plan's heights, and again with hers. The tallest comes first, so the others
// only repeat it for as long as it's listed.
fn from_landmark(landmark: Landmark, relay: Relay, survey: Survey, line: Line) -> List<Hint> {
  claim is_fully_found(result, landmark, relay, survey, line)
  claim every hint in result { stands_for(hint, landmark, relay, survey, line) }

  course = Course(survey.roof.spot, relay.spot())
  marked = from_plan(landmark, course, line) else return []
  corrected = tallest_corrections(landmark, relay, survey, line).filter_map(it => {
    at_worst_point(landmark, :corrected(landmark), it.shortest, it.tallest, course, line)
  })

  ([marked] + corrected).sorted_by(it => -it.obstacle.tallest)
}

// Her tallest correction of the landmark on this line, and her tallest toward any relay. The first
// is still needed, since her answer on this line may stand at the second's worst point.
pub fn tallest_corrections(
  landmark: Landmark,
  relay: Relay,
  survey: Survey,
  line: Line,
) -> List<Obstacle> {
  spec way = Course(survey.roof.spot, relay.spot())
  claim every it in survey.obstacles_toward(relay) {
    if is_correction(it, landmark, way, line) {
      any top in result { top.tallest >= it.tallest }
    }
  }

  claim every seen in survey.sightings {
    if corrects(seen, landmark, survey.roof) {
      any top in result { top.tallest >= seen.obstacle.tallest }
    }
  }

  claim every top in result {
    (survey.obstacles_toward(relay).has(top) and is_correction(top, landmark, way, line))
      or any seen in survey.sightings {
        seen.obstacle == top and corrects(seen, landmark, survey.roof)
      }
  }

  course = Course(survey.roof.spot, relay.spot())
  here = corrections_in(survey.obstacles_toward(relay), landmark, course, line)
  anywhere = Relay.all.flat_map(other => corrections_toward(other, landmark, survey))
  [here, anywhere].filter_map(all => try all.max_by(it => (it.tallest, it.shortest)))
}

fn corrections_toward(relay: Relay, landmark: Landmark, survey: Survey) -> List<Obstacle> {
  claim every seen in survey.sightings {
    if seen.toward == relay and corrects(seen, landmark, survey.roof) { result.has(seen.obstacle) }
  }

  claim every it in result {
    any seen in survey.sightings {
      seen.obstacle == it and corrects(seen, landmark, survey.roof)
    }
  }

  stated = survey.sightings
    .filter(it => it.toward == relay and it.obstacle.kind == landmark.kind)
    .map(it => it.obstacle)

  // Working out a line is slow, and most relays have no answers.
  if stated.is_empty() { return [] }
  corrections_in(
    stated,
    landmark,
    Course(survey.roof.spot, relay.spot()),
    survey.roof.line_to(relay),
  )
}

fn corrections_in(
  stated: [Obstacle],
  landmark: Landmark,
  course: Course,
  line: Line,
) -> List<Obstacle> {
  claim every it: Obstacle {
    result.has(it) == (stated.has(it) and is_correction(it, landmark, course, line))
  }

  marked = from_plan(landmark, course, line) else return []
  stated.filter(it => it.coincides_with(marked.obstacle))
}

// Only an answer to the plan's own hint corrects a landmark, so one to the second brings no third.
spec fn is_correction(it: Obstacle, landmark: Landmark, course: Course, line: Line) -> Bool {
  from_plan(landmark, course, line) is some(marked) and it.coincides_with(marked.obstacle)
}

spec fn corrects(seen: Sighting, landmark: Landmark, roof: Roof) -> Bool {
  seen.obstacle.kind == landmark.kind
    and is_correction(
      seen.obstacle,
      landmark,
      Course(roof.spot, seen.toward.spot()),
      roof.line_to(seen.toward),
    )
}

fn from_plan(landmark: Landmark, course: Course, line: Line) -> Hint? {
  at_worst_point(landmark, :plan(landmark), landmark.shortest, landmark.tallest, course, line)
}

fn at_worst_point(
  landmark: Landmark,
  source: Source,
  shortest: Height,
  tallest: Height,
  course: Course,
  line: Line,
) -> Hint? {
  claim (result is not none) == crosses(landmark, course, line)
  claim if result is some(hint) {
    (hint.source, hint.obstacle.shortest, hint.obstacle.tallest) == (source, shortest, tallest)
      and spans(hint, landmark, course, line)
  }

  inside = List.filled_by(line.length(), meter => meter).filter(meter => {
    (x, y) = course.point_at(meter)
    meter >= yard and landmark.covers(x, y)
  })

  prove every meter in inside { is_in(landmark, course, meter) and meter < line.length() }
  prove every meter in 0..line.length() {
    if is_in(landmark, course, meter) { inside.has(meter) }
  }

  prove every meter in inside { inside[0] <= meter <= inside[inside.size - 1] }
  distance = try inside.max_by(meter => line.antenna_over(meter, tallest))
  prove every meter in inside {
    line.antenna_over(meter, tallest) <= line.antenna_over(distance, tallest)
  }

  prove is_worst_point(landmark, tallest, course, line, distance)
  Hint {
    source,
    near: try inside.first(),
    far: try inside.last(),
    obstacle: Obstacle { kind: landmark.kind, distance, shortest, tallest },
  }
}

// The meters of an answer that are alongside the line make one hint, from the first to the last.
fn from_sighting(sighting: Sighting, course: Course) -> Hint? {
  spec way = Course(course.from, sighting.toward.spot())
  spec seen = sighting.obstacle
  claim every meter in seen.distance..=seen.far_edge() {
    if alongside_at(meter, way, course) is some(at) {
      result is some(hint) and hint.obstacle.distance <= at <= hint.obstacle.far_edge()
    }
  }

  claim if result is some(hint) {
    hint.source == :seen_toward(sighting.toward)
      and hint.obstacle.is_like(seen)
      and (hint.near, hint.far) == (hint.obstacle.distance - 15, hint.obstacle.far_edge() + 15)
      and (any meter in seen.distance..=seen.far_edge() {
        alongside_at(meter, way, course) == hint.obstacle.distance
      })
      and (any meter in seen.distance..=seen.far_edge() {
        alongside_at(meter, way, course) == hint.obstacle.far_edge()
      })
  }

  own = Course(course.from, sighting.toward.spot())
  placed = sighting.obstacle.meters().filter_map(meter => alongside_at(meter, own, course))
  obstacle = try sighting.obstacle.moved_to(placed)
  Hint {
    source: :seen_toward(sighting.toward),
    near: obstacle.distance - spread,
    far: obstacle.far_edge() + spread,
    obstacle,
  }
}

// Where something that's this many meters along its `own` line is suggested on another, if it's
// near that line but doesn't count there.
fn alongside_at(meter: Int, own: Course, other: Course) -> Int? {
  spec located = other.locate(own.point_at(meter).0, own.point_at(meter).1)
  claim (result is none)
    == (counted_at(meter, own, other) is not none
      or located.1 > 15.0
      or located.0 <= 0
      or located.0 >= other.length)
  claim if result is some(at) { at == located.0 }

  (x, y) = own.point_at(meter)
  (distance, aside) = other.locate(x, y)
  if aside > F64(spread) or not (0 < distance < other.length) { return none }
  if counted_at(meter, own, other) is none { distance } else { none }
}

// The landmark is found with the plan's heights, and with those of her tallest corrections.
pub spec fn is_fully_found(
  found: [Hint],
  landmark: Landmark,
  relay: Relay,
  survey: Survey,
  line: Line,
) -> Bool {
  course = Course(survey.roof.spot, relay.spot())
  is_found(found, landmark, landmark.tallest, course, line)
    and every it in tallest_corrections(landmark, relay, survey, line) {
      is_found(found, landmark, it.tallest, course, line)
    }
}

pub spec fn is_found(
  found: [Hint],
  landmark: Landmark,
  height: Int,
  course: Course,
  line: Line,
) -> Bool {
  not crosses(landmark, course, line) or any hint in found {
    hint.obstacle.tallest == height and spans(hint, landmark, course, line)
  }
}

// The hint is the landmark, and says truly whose heights it has.
spec fn stands_for(
  hint: Hint,
  landmark: Landmark,
  relay: Relay,
  survey: Survey,
  line: Line,
) -> Bool {
  heights = (hint.obstacle.shortest, hint.obstacle.tallest)
  is_the_plans = hint.source == :plan(landmark) and heights == (landmark.shortest, landmark.tallest)
  is_hers = hint.source == :corrected(landmark)
    and any it in tallest_corrections(landmark, relay, survey, line) {
      heights == (it.shortest, it.tallest)
    }

  (is_the_plans or is_hers) and spans(hint, landmark, Course(survey.roof.spot, relay.spot()), line)
}

// The hint is at the landmark's worst point for its height, and reaches from its first meter to its
// last.
spec fn spans(hint: Hint, landmark: Landmark, course: Course, line: Line) -> Bool {
  opaque
  hint.obstacle.kind == landmark.kind
    and is_worst_point(landmark, hint.obstacle.tallest, course, line, hint.obstacle.distance)
    and is_in(landmark, course, hint.near)
    and is_in(landmark, course, hint.far)
    and every meter in 0..line.length() {
      if is_in(landmark, course, meter) { hint.near <= meter <= hint.far }
    }
}

// If the landmark is this tall, a mast that clears it there clears it all the way along.
pub spec fn is_worst_point(
  landmark: Landmark,
  height: Int,
  course: Course,
  line: Line,
  distance: Int,
) -> Bool {
  is_in(landmark, course, distance) and every sections: u32 {
    every meter in 0..line.length() {
      if is_in(landmark, course, meter) and passes_over(line, sections, distance, height) {
        passes_over(line, sections, meter, height)
      }
    }
  }
}

pub spec fn runs_into(
  landmark: Landmark,
  height: Int,
  course: Course,
  line: Line,
  sections: Int,
) -> Bool {
  any meter in 0..line.length() {
    is_in(landmark, course, meter) and not passes_over(line, sections, meter, height)
  }
}

spec fn crosses(landmark: Landmark, course: Course, line: Line) -> Bool {
  any meter in 0..line.length() { is_in(landmark, course, meter) }
}

// The first 10 m are her yard, and no part of anything that's marked.
spec fn is_in(landmark: Landmark, course: Course, meter: Int) -> Bool {
  meter >= 10 and landmark.covers(course.point_at(meter).0, course.point_at(meter).1)
}
