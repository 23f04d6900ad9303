import ./houses { House }
import ./plan { Spot }
import ./roof { Roof }

fn found(survey: Survey, relay: Relay) -> List<(Source, Int)> {
  hints_toward(relay, survey, survey.roof.line_to(relay))
    .map(it => (it.source, Int(it.obstacle.distance)))
}

fn pines(toward: Relay, distance: Int) -> Sighting {
  Sighting { toward, obstacle: Obstacle { kind: :trees, distance, shortest: 9, tallest: 14 } }
}

// The distances come from trying every meter of each landmark in floats, apart from this code.
test "each landmark on the line is offered at its worst point, nearest first" {
  survey = Survey(House.pujol.roof())
  expect found(survey, :water_tower) == [(:plan(:pujol_pines), 261)]
  expect found(survey, :town_hall) == [(:plan(:almond_trees), 60), (:plan(:grain_store), 206)]
  expect found(survey, :school).is_empty()
}

test "a hint goes once she has put the same kind of thing there" {
  var survey = Survey(House.pujol.roof())
  survey.add(pines(:town_hall, 206))
  expect found(survey, :town_hall).size == 2
  survey.add(pines(:town_hall, 100))
  expect found(survey, :town_hall) == [(:plan(:grain_store), 206)]
}

// From here, the town hall and the school are 2° apart, and the winery is 20° from the school.
test "what she saw toward one relay is offered toward another that lies the same way" {
  var survey = Survey(Roof { spot: Spot { x: 1750, y: 900 }, height: 700 })
  survey.add(pines(:town_hall, 100))
  expect found(survey, :school).first() == (:seen_toward(:town_hall), 100)
  expect not found(survey, each(Relay.winery, Relay.mill)).any(it => it.0 is :seen_toward(_))
}
