// Finding what the plan and her other answers put on a line. hints.stet chooses which to list.
import ./hints { Hint }
import ./landmarks { Landmark }
import ./mast { Line, passes_over }
import ./network { Relay }
import ./obstacle { Obstacle }
import ./plan { Course }
import ./survey { Sighting, Survey }

// In meters. A house in a wood is taken to have this much open yard round it.
const yard = 10

// In meters. Something that she saw toward one relay is taken to spread this far each way.
const spread = 15

// All that the plan, and then her answers toward other relays, put on the line.
pub fn possible_hints(relay: Relay, survey: Survey, line: Line) -> List<Hint> {
  spec way = Course(survey.roof.spot, relay.spot())
  claim covers_the_plan(result, way, line)
  claim every seen in survey.sightings {
    if seen.toward != relay and from_sighting(seen, way) is some(hint) { result.has(hint) }
  }

  claim every hint in result {
    (any landmark: Landmark { stands_for(hint, landmark, way, line) })
      or any seen in survey.sightings { seen.toward != relay and from_sighting(seen, way) == hint }
  }

  course = Course(survey.roof.spot, relay.spot())
  Landmark.all.filter_map(landmark => from_plan(landmark, course, line))
    + survey.sightings.filter(it => it.toward != relay).filter_map(it => from_sighting(it, course))
}

fn from_plan(landmark: Landmark, course: Course, line: Line) -> Hint? {
  claim (result is not none) == crosses(landmark, course, line)
  claim if result is some(hint) { stands_for(hint, landmark, course, line) }

  inside = List.filled_by(line.length(), meter => meter).filter(meter => {
    (x, y) = course.point_at(meter)
    meter >= yard and landmark.covers(x, y)
  })

  prove every meter in inside { is_in(landmark, course, meter) and meter < line.length() }
  prove every meter in 0..line.length() {
    if is_in(landmark, course, meter) { inside.has(meter) }
  }

  prove every meter in inside { inside[0] <= meter <= inside[inside.size - 1] }
  distance = try inside.max_by(meter => line.antenna_over(meter, landmark.tallest))
  prove every meter in inside {
    line.antenna_over(meter, landmark.tallest) <= line.antenna_over(distance, landmark.tallest)
  }

  prove is_worst_point(landmark, course, line, distance)
  Hint {
    source: :plan(landmark),
    near: try inside.first(),
    far: try inside.last(),
    obstacle: Obstacle {
      kind: landmark.kind,
      distance,
      shortest: landmark.shortest,
      tallest: landmark.tallest,
    },
  }
}

fn from_sighting(sighting: Sighting, course: Course) -> Hint? {
  spec place = Course(course.from, sighting.toward.spot()).point_at(sighting.obstacle.distance)
  spec located = course.locate(place.0, place.1)
  claim (result is none) == (located.1 > 15.0 or located.0 <= 0 or located.0 >= course.length)
  claim if result is some(hint) {
    hint.source == :seen_toward(sighting.toward)
      and hint.obstacle == Obstacle { ..sighting.obstacle, distance: located.0 }
      and (hint.near, hint.far) == (located.0 - 15, located.0 + 15)
  }

  (x, y) = sighting.place(course.from)
  (distance, aside) = course.locate(x, y)
  if aside > F64(spread) or not (0 < distance < course.length) { return none }
  Hint {
    source: :seen_toward(sighting.toward),
    near: distance - spread,
    far: distance + spread,
    obstacle: Obstacle { ..sighting.obstacle, distance },
  }
}

pub spec fn covers_the_plan(found: [Hint], course: Course, line: Line) -> Bool {
  every landmark: Landmark {
    if crosses(landmark, course, line) {
      any hint in found { stands_for(hint, landmark, course, line) }
    }
  }
}

// The hint has the landmark's heights at its worst point, and reaches from its first meter to its
// last.
spec fn stands_for(hint: Hint, landmark: Landmark, course: Course, line: Line) -> Bool {
  opaque
  hint.source == :plan(landmark)
    and hint.obstacle.kind == landmark.kind
    and hint.obstacle.shortest == landmark.shortest
    and hint.obstacle.tallest == landmark.tallest
    and is_worst_point(landmark, course, line, hint.obstacle.distance)
    and is_in(landmark, course, hint.near)
    and is_in(landmark, course, hint.far)
    and every meter in 0..line.length() {
      if is_in(landmark, course, meter) { hint.near <= meter <= hint.far }
    }
}

// A mast that clears the landmark there clears it all the way along.
pub spec fn is_worst_point(landmark: Landmark, course: Course, line: Line, distance: Int) -> Bool {
  is_in(landmark, course, distance) and every sections: u32 {
    every meter in 0..line.length() {
      if is_in(landmark, course, meter)
          and passes_over(line, sections, distance, landmark.tallest) {
        passes_over(line, sections, meter, landmark.tallest)
      }
    }
  }
}

pub spec fn runs_into(landmark: Landmark, course: Course, line: Line, sections: Int) -> Bool {
  any meter in 0..line.length() {
    is_in(landmark, course, meter) and not passes_over(line, sections, meter, landmark.tallest)
  }
}

spec fn crosses(landmark: Landmark, course: Course, line: Line) -> Bool {
  any meter in 0..line.length() { is_in(landmark, course, meter) }
}

// The first 10 m are her yard, and no part of anything that's marked.
spec fn is_in(landmark: Landmark, course: Course, meter: Int) -> Bool {
  meter >= 10 and landmark.covers(course.point_at(meter).0, course.point_at(meter).1)
}
