import random
import ./houses { House }
import ./plan { Spot }
import ./roof { Roof, is_free }
import ./suggestion { Source }
import ./survey { Answer }

// Each suggestion's source, its two edges and its tallest estimate.
fn suggested(survey: Survey, relay: Relay) -> List<(Source, Int, Int, Int)> {
  suggestions_toward(relay, survey, survey.roof.line_to(relay)).map(it => {
    (it.source, Int(it.obstacle.distance), it.obstacle.far_edge(), Int(it.obstacle.tallest))
  })
}

fn pines(toward: Relay, distance: Int) -> Answer {
  Answer { toward, obstacle: Obstacle { kind: :trees, distance, shortest: 9, tallest: 14 } }
}

// The distances come from trying every meter of each landmark in floats, apart from this code.
test "each landmark on the line is offered from its first meter to its last, nearest first" {
  survey = Survey(House.pujol.roof())
  expect suggested(survey, :water_tower) == [(:plan(:pujol_pines), 92, 261, 20)]
  expect suggested(survey, :town_hall)
    == [(:plan(:almond_trees), 60, 160, 7), (:plan(:grain_store), 206, 259, 12)]
  expect suggested(survey, :school).is_empty()
}

test "a landmark that her house stands in starts beyond her yard" {
  survey = Survey(Roof { spot: Spot { x: 1850, y: 1230 }, height: 700 })
  expect suggested(survey, :water_tower) == [(:plan(:pujol_pines), 10, 54, 20)]
}

test "a suggestion goes once she has put the same kind of thing there, needing as tall a mast" {
  var survey = Survey(House.pujol.roof())
  survey.add(pines(:town_hall, 206))
  expect suggested(survey, :town_hall).size == 2
  survey.add(pines(:town_hall, 100))
  expect suggested(survey, :town_hall) == [(:plan(:grain_store), 206, 259, 12)]
}

// From here, the town hall and the school are 2° apart, and the winery is 20° from the school.
test "what she saw toward one relay is offered toward another that lies the same way" {
  var survey = Survey(Roof { spot: Spot { x: 1750, y: 900 }, height: 700 })
  survey.add(pines(:town_hall, 100))
  expect suggested(survey, :school).first() == (:stated_toward(:town_hall), 100, 100, 14)
  expect not suggested(survey, each(Relay.winery, Relay.mill)).any(it => it.0 is :stated_toward(_))
}

// From here, the mill is 2° from the town hall, and the old town is on the way. So from 50 m on,
// what's stated toward one is suggested toward the other, and doesn't count there.
const north_of_forner = Roof { spot: Spot { x: 1010, y: 980 }, height: 800 }

test "a suggestion that only repeats another is held back, until that one goes" {
  var survey = Survey(north_of_forner)
  house = Obstacle { kind: :building, distance: 100, shortest: 8, tallest: 12 }
  survey.add(Answer { toward: :mill, obstacle: house })
  expect suggested(survey, :town_hall) == [(:plan(:old_town), 69, 279, 12)]
  shed = Obstacle { kind: :building, distance: 69, depth: 210, shortest: 3, tallest: 3 }
  survey.add(Answer { toward: :town_hall, obstacle: shed })
  expect suggested(survey, :town_hall) == [(:stated_toward(:mill), 100, 100, 12)]
}

// Toward the town hall, these call for 4 sections at 115 m, and for 5 at 100 m.
test "a suggestion isn't held back by one as tall that needs a shorter mast" {
  var survey = Survey(north_of_forner)
  survey.add(pines(:mill, 115))
  survey.add(pines(:mill, 100))
  expect suggested(survey, :town_hall).map(it => it.1) == [69, 100, 115]
}

fn is_suggested(survey: Survey, relay: Relay, source: Source) -> Bool {
  suggested(survey, relay).any(it => it.0 == source)
}

// The line is in the Pujol pines from 92 m to 261 m.
test "however tall they are, trees outside a wood don't match it" {
  (distance, is_inside) = each((91, false), (92, true), (261, true), (262, false))
  var survey = Survey(House.pujol.roof())
  giants = Obstacle { kind: :trees, distance, shortest: 90, tallest: 90 }
  survey.add(Answer { toward: :water_tower, obstacle: giants })
  expect is_suggested(survey, :water_tower, :plan(:pujol_pines)) == not is_inside
}

test "what she saw toward another relay is matched from at most 15 m away" {
  (distance, is_near) = each((84, false), (85, true), (115, true), (116, false))
  var survey = Survey(north_of_forner)
  survey.add(pines(:mill, 100))
  giants = Obstacle { kind: :trees, distance, shortest: 90, tallest: 90 }
  survey.add(Answer { toward: :town_hall, obstacle: giants })
  expect is_suggested(survey, :town_hall, :stated_toward(:mill)) == not is_near
}

test "a correction toward one relay leaves the suggestion toward another" {
  var survey = Survey(north_of_forner)
  shed = Obstacle { kind: :building, distance: 69, depth: 210, shortest: 3, tallest: 3 }
  survey.add(Answer { toward: :mill, obstacle: shed })
  expect is_suggested(survey, :town_hall, :plan(:old_town))
}

// From Cal Forner, the mill is straight behind the town hall.
test "an answer that counts on a line isn't suggested there, and can match what is" {
  var survey = Survey(House.forner.roof())
  house = Obstacle { kind: :building, distance: 100, shortest: 8, tallest: 12 }
  survey.add(Answer { toward: :mill, obstacle: house })
  expect suggested(survey, :town_hall).is_empty()
}

// From a 25 m roof, neither the old town nor a shed in it calls for a mast.
test "a suggestion comes back if a lower roof makes it the worse of the two" {
  var survey = Survey(Roof { ..House.forner.roof(), height: 2500 })
  shed = Obstacle { kind: :building, distance: 250, shortest: 3, tallest: 3 }
  survey.add(Answer { toward: :town_hall, obstacle: shed })
  expect not is_suggested(survey, :town_hall, :plan(:old_town))
  survey.set_roof_height(800)
  expect is_suggested(survey, :town_hall, :plan(:old_town))
}

// Her 10 m building is lower than the old town, and her 14 m one is taller.
test "of a marked thing and an answer with the same edges, the taller is listed" {
  (tallest, source) = each((10, Source.plan(:old_town)), (14, Source.stated_toward(:mill)))
  var survey = Survey(north_of_forner)
  house = Obstacle { kind: :building, distance: 69, depth: 210, shortest: 9, tallest }
  survey.add(Answer { toward: :mill, obstacle: house })
  survey.add(Answer { toward: :mill, obstacle: Obstacle { ..house, kind: :trees } })
  expect suggested(survey, :town_hall)
    == [(source, 69, 279, max(tallest, 12)), (:stated_toward(:mill), 69, 279, tallest)]
}

// The building at 100 m matches the old town, but is too far from her low one to match that.
test "a lower suggestion is listed once the taller one in its place has been matched" {
  var survey = Survey(north_of_forner)
  house = Obstacle { kind: :building, distance: 69, shortest: 9, tallest: 10 }
  survey.add(Answer { toward: :mill, obstacle: house })
  survey.add(Answer {
    toward: :town_hall,
    obstacle: Obstacle { ..house, distance: 100, tallest: 14 },
  })

  expect suggested(survey, :town_hall) == [(:stated_toward(:mill), 69, 69, 10)]
}

// The building at 60 m is near enough to match her own, but is outside the old town.
test "of two suggestions with the same edges, the lower is listed once the taller has been matched" {
  var survey = Survey(north_of_forner)
  street = Obstacle { kind: :building, distance: 69, depth: 210, shortest: 9, tallest: 14 }
  survey.add(Answer { toward: :mill, obstacle: street })
  survey.add(Answer {
    toward: :town_hall,
    obstacle: Obstacle { ..street, distance: 60, depth: 0, tallest: 20 },
  })

  expect suggested(survey, :town_hall) == [(:plan(:old_town), 69, 279, 12)]
}

fn correct_pines(edit survey: Survey, toward: Relay, tallest: Int) {
  marked = suggestions_toward(toward, Survey(survey.roof), survey.roof.line_to(toward))[0]
  expect marked.source == :plan(:pujol_pines)
  survey.add(Answer { toward, obstacle: Obstacle { ..marked.obstacle, shortest: 2, tallest } })
}

test "a correction toward one relay never lowers a warning toward another" {
  var survey = Survey(House.pujol.roof())
  correct_pines(edit survey, :mill, each(10, 20))
  expect suggested(survey, :water_tower) == [(:plan(:pujol_pines), 92, 261, 20)]
}

test "a taller correction toward another relay is no warning on a line that she has corrected" {
  var survey = Survey(House.pujol.roof())
  correct_pines(edit survey, :mill, 25)
  expect suggested(survey, :water_tower) == [(:corrected(:pujol_pines), 92, 261, 25)]
  survey.add(trees(:water_tower, 92, 261, 10))
  expect suggested(survey, :water_tower).is_empty()
}

// The meters of the line that are in the landmark, beyond her yard.
fn meters_in(landmark: Landmark, roof: Roof, relay: Relay) -> List<Int> {
  course = Course(roof.spot, relay.spot())
  List.filled_by(course.length - 10, i => i + 10).filter(meter => {
    (x, y) = course.point_at(meter)
    landmark.covers(x, y)
  })
}

// The most sections that any meter of the landmark calls for, if it's this tall.
fn sections_through(landmark: Landmark, height: Int, roof: Roof, relay: Relay, line: Line) -> Int {
  meters_in(landmark, roof, relay).map(meter => line.sections_over(meter, height)).max() else 0
}

test "however she corrects something marked, every line warns of a part that its mast won't clear" {
  set_time_limit(120s)
  (house, toward) = (each(House.all), each(Relay.all))
  roof = Roof { ..house.roof(), height: each(house.height, 1500) }
  lines = Relay.all.map(it => roof.line_to(it))
  for suggestion in suggestions_toward(toward, Survey(roof), lines[Int(toward)]) {
    :plan(landmark) = suggestion.source else panic("she has said nothing")
    for tallest in [4, 9, landmark.tallest + 3] {
      var survey = Survey(roof)
      survey.add(Answer {
        toward,
        obstacle: Obstacle { ..suggestion.obstacle, shortest: 2, tallest },
      })

      for i, relay in Relay.all {
        needed = sections_through(landmark, tallest, roof, relay, lines[i])
        if needed == 0 or needed <= lines[i].sections_needed(survey.obstacles_toward(relay)) {
          continue
        }

        expect suggestions_toward(relay, survey, lines[i]).any(it => {
          it.obstacle.kind == landmark.kind and lines[i].sections_for(it.obstacle) >= needed
        })
      }
    }
  }
}

fn trees(toward: Relay, near: Int, far: Int, tallest: Int) -> Answer {
  obstacle = Obstacle { kind: :trees, distance: near, depth: far - near, shortest: 1, tallest }
  Answer { toward, obstacle }
}

// What's suggested once she has given these answers, leaving out what's marked.
fn from_answers(roof: Roof, answers: [Answer], relay: Relay) -> List<(Source, Int, Int, Int)> {
  var survey = Survey(roof)
  for it in answers { survey.add(it) }
  suggested(survey, relay).filter(it => it.0 is :stated_toward(_))
}

// From Cal Forner, the water tower is 19° from the town hall. So the line to it is within 2 m of
// the other's first 6 m, and within 15 m of its first 46.
test "the meters of a stretch that are within 15 m of a line, and don't count there, are one suggestion" {
  roof = House.forner.roof()
  expect from_answers(roof, [trees(:town_hall, 3, 40, 12)], :water_tower)
    == [(:stated_toward(:town_hall), 7, 38, 12)]
  expect from_answers(roof, [trees(:town_hall, 20, 300, 12)], :water_tower)
    == [(:stated_toward(:town_hall), 19, 44, 12)]
  expect from_answers(roof, [trees(:town_hall, 47, 300, 12)], :water_tower).is_empty()
  expect from_answers(roof, [trees(:town_hall, 3, 40, 12)], :mill).is_empty()
}

// From an 8 m roof, neither the part that counts nor the rest calls for a mast at 2 m.
test "a stretch may match its own suggestion" {
  roof = House.forner.roof()
  expect from_answers(roof, [trees(:town_hall, 3, 40, 2)], :water_tower).is_empty()
  expect from_answers(roof, [trees(:town_hall, 7, 40, 2)], :water_tower)
    == [(:stated_toward(:town_hall), 7, 38, 2)]
}

test "a stretch from her answers is matched by anything with one meter within 15 m of it" {
  (near, far, is_near) =
    each((50, 84, false), (50, 85, true), (135, 200, true), (136, 200, false), (50, 200, true))
  answers = [trees(:mill, 100, 120, 14), trees(:town_hall, near, far, 90)]
  expect from_answers(north_of_forner, answers, :town_hall).is_empty() == is_near
}

test "a lower answer corrects a stretch only with exactly its two edges" {
  (near, far) = (each(99, 100, 101), each(100, 119, 120, 121))
  if far < near { return }
  answers = [trees(:mill, 100, 120, 14), trees(:town_hall, near, far, 2)]
  expect from_answers(north_of_forner, answers, :town_hall).is_empty()
    == ((near, far) == (100, 120))
}

test "only the tallest is listed of suggestions with the same two edges, but not of those that share one" {
  (far, expected) = each((120, 1), (121, 2))
  answers = [trees(:mill, 100, 120, 10), trees(:mill, 100, far, 14)]
  listed = from_answers(north_of_forner, answers, :town_hall)
  expect listed.size == expected and listed.last() == (:stated_toward(:mill), 100, far, 14)
}

// The roof is in or near something marked. She picks what's suggested toward any relay, and saves
// it as it is, with other heights or with an edge moved.
fn survey_of_picks(seed: Int) -> Survey? {
  var rng = random.new(seed)
  home = Landmark.all[rng.below(Landmark.all.size)]
  spot = Spot.nearest(home.x + F64(rng.below(600) - 300), home.y + F64(rng.below(400) - 200))
  if not is_free(spot) { return none }
  var survey = Survey(Roof { spot, height: 200 + rng.below(1500) })
  for _ in 0..10 {
    toward = Relay.all[rng.below(8)]
    listed = suggestions_toward(toward, survey, survey.roof.line_to(toward))
    if listed.is_empty() { continue }
    var obstacle = listed[rng.below(listed.size)].obstacle
    if rng.below(4) > 0 {
      obstacle = Obstacle { ..obstacle, shortest: 1, tallest: 1 + rng.below(30) }
    }

    if rng.below(3) == 0 { obstacle.depth = rng.below(obstacle.depth + 20) }
    survey.add(Answer { toward, obstacle })
  }

  survey
}

// The heights of the answers on this line that have the landmark's kind and just its two edges.
fn corrected_heights(landmark: Landmark, survey: Survey, relay: Relay) -> List<Int> {
  inside = meters_in(landmark, survey.roof, relay)
  survey.obstacles_toward(relay)
    .filter(
      it => it.kind == landmark.kind
        and inside.first() == Int(it.distance)
        and inside.last() == it.distance + it.depth
    )
    .map(it => Int(it.tallest))
}

test "whatever she picks and changes, a mast that's too short for something marked is warned of" {
  set_time_limit(120s)
  survey = survey_of_picks(each(0..40)) else return
  lines = Relay.all.map(it => survey.roof.line_to(it))
  listed = Relay.all.map(it => suggestions_toward(it, survey, lines[Int(it)]))
  for landmark in Landmark.all {
    corrections = Relay.all.map(it => corrected_heights(landmark, survey, it))
    height = max(landmark.tallest, corrections.filter_map(it => try it.max()).max() else 0)
    for i, relay in Relay.all {
      own = listed[i].filter(
        it => it.source is :plan(marked) | :corrected(marked) and marked == landmark
      )
      expect own.size <= 1 and own.all(it => it.obstacle.tallest == height)
      if not corrections[i].is_empty() {
        expect own.is_empty()
        continue
      }

      needed = sections_through(landmark, height, survey.roof, relay, lines[i])
      if needed > lines[i].sections_needed(survey.obstacles_toward(relay)) {
        expect listed[i].any(
          it => it.obstacle.kind == landmark.kind and lines[i].sections_for(it.obstacle) >= needed
        )
      }
    }
  }
}
