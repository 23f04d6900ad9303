// What may be on a line that she hasn't mentioned. A hint never counts until she saves it.
import ./landmarks { Landmark }
import ./mast { Line }
import ./network { Relay }
import ./obstacle { Obstacle }
import ./plan { Course }
import ./survey { Sighting, Survey }

// In meters. A house in a wood is taken to have this much open yard round it.
const yard = 10

// In meters. Something that she saw toward one relay is taken to spread this far each way.
const spread = 15

pub type Source = plan(Landmark) | seen_toward(Relay)

// It lies along the line from `near` to `far`, and `obstacle` is its most troublesome point.
pub data Hint { source: Source, near: Int, far: Int, obstacle: Obstacle }

// Nearest first, and without those that she has already accounted for.
pub fn hints_toward(relay: Relay, survey: Survey, line: Line) -> List<Hint> {
  course = Course(survey.roof.spot, relay.spot())
  var found = Landmark.all.filter_map(landmark => from_plan(landmark, course, line))
  for sighting in survey.sightings.filter(it => it.toward != relay) {
    hint = from_sighting(sighting, course) else continue
    if not found.any(it => it.says_as_much(hint.obstacle)) { found.push(hint) }
  }

  stated = survey.obstacles_toward(relay)
  found.filter(hint => not stated.any(it => hint.covers(it))).sorted_by(it => it.obstacle.distance)
}

fn Hint.covers(self, other: Obstacle) -> Bool {
  other.kind == @obstacle.kind and @near <= other.distance <= @far
}

fn Hint.says_as_much(self, other: Obstacle) -> Bool {
  @covers(other) and @obstacle.tallest >= other.tallest
}

fn from_plan(landmark: Landmark, course: Course, line: Line) -> Hint? {
  inside = List.filled_by(line.length(), meter => meter).filter(meter => {
    (x, y) = course.point_at(meter)
    meter >= yard and landmark.covers(x, y)
  })

  distance = try inside.max_by(meter => line.antenna_over(meter, landmark.tallest))
  Hint {
    source: :plan(landmark),
    near: try inside.first(),
    far: try inside.last(),
    obstacle: Obstacle {
      kind: landmark.kind,
      distance,
      shortest: landmark.shortest,
      tallest: landmark.tallest,
    },
  }
}

fn from_sighting(sighting: Sighting, course: Course) -> Hint? {
  (x, y) = Course(course.from, sighting.toward.spot()).point_at(sighting.obstacle.distance)
  (distance, aside) = course.locate(x, y)
  if aside > F64(spread) or not (0 < distance < course.length) { return none }
  Hint {
    source: :seen_toward(sighting.toward),
    near: distance - spread,
    far: distance + spread,
    obstacle: Obstacle { ..sighting.obstacle, distance },
  }
}
