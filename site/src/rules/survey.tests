// It's 500 m from the town hall.
fn fresh() -> Survey {
  Survey(Roof { spot: Spot { x: 1680, y: 1360 }, height: 700 })
}

fn pines(toward: Relay, distance: Int) -> Answer {
  Answer { toward, obstacle: Obstacle { kind: :trees, distance, shortest: 9, tallest: 14 } }
}

fn stretched(answer: Answer, depth: Int) -> Answer {
  Answer { ..answer, obstacle: Obstacle { ..answer.obstacle, depth } }
}

test "each relay has its own obstacles, and adding one twice keeps one" {
  var survey = fresh()
  for it in [pines(:town_hall, 80), pines(:school, 90), pines(:town_hall, 80)] { survey.add(it) }
  expect survey.obstacles_toward(:town_hall).map(it => it.distance) == [80]
  survey.remove(pines(:town_hall, 80))
  expect survey.answers == [pines(:school, 90)]
}

test "an obstacle has to come before the relay" {
  var survey = fresh()
  survey.add(pines(:town_hall, 500))
  survey.add(pines(:town_hall, 499))
  expect survey.answers == [pines(:town_hall, 499)]
}

test "so does a stretch's far edge" {
  var survey = fresh()
  for depth in [420, 419] { survey.add(stretched(pines(:town_hall, 80), depth)) }
  expect survey.answers.map(it => it.obstacle.far_edge()) == [499]
}

test "the questions come in order, for each relay" {
  var survey = fresh()
  for kind in [Kind.trees, Kind.ridge, Kind.building] {
    expect survey.next_question(:school) == kind
    survey.finish(Question { toward: :school, kind })
  }

  expect survey.next_question(:school) is none
  expect survey.next_question(:town_hall) == Kind.trees
}

test "only a real move clears the answers" {
  var survey = fresh()
  survey.add(pines(:town_hall, 80))
  survey.move_roof(Spot { x: 1680, y: 1360 })
  survey.move_roof(Relay.school.spot())
  survey.set_roof_height(900)
  expect survey.has_begun()
  survey.move_roof(Spot { x: 1681, y: 1360 })
  expect survey == Survey(Roof { spot: Spot { x: 1681, y: 1360 }, height: 900 })
}

test "finishing or reopening a question leaves the others as they were" {
  var survey = fresh()
  for toward in [Relay.school, Relay.mill] {
    for kind in Kind.all { survey.finish(Question { toward, kind }) }
  }

  survey.reopen(Question { toward: :school, kind: :ridge })
  expect survey.next_question(:school) == Kind.ridge and survey.next_question(:mill) is none
  survey.finish(Question { toward: :school, kind: :ridge })
  expect survey.next_question(:school) is none
}

fn distances(survey: Survey, relay: Relay) -> List<Int> {
  survey.obstacles_toward(relay).map(it => Int(it.distance))
}

// From the water tower's direction, the castle's is 50° away and the town hall's is 106°.
test "an obstacle that's within 2 m of the roof counts on every line but those that lead away" {
  var survey = fresh()
  survey.add(pines(:water_tower, 3))
  expect distances(survey, :castle).is_empty()
  survey.add(pines(:water_tower, each(1, 2)))
  expect distances(survey, :castle) == [1]
  expect distances(survey, :town_hall).is_empty() and distances(survey, :school).is_empty()
}

// From 1380, 1230 the town hall is due north and the water tower due east.
test "an obstacle counts toward a relay that's just 90° away, and not toward one that's more" {
  (x, expected) = each((1379, 1), (1380, 1), (1381, 0))
  var survey = Survey(Roof { spot: Spot { x, y: 1230 }, height: 700 })
  survey.add(pines(:water_tower, 2))
  expect survey.obstacles_toward(:town_hall).size == expected
}

// From Cal Forner, the town hall is 372.2 m away, and the mill is straight behind it.
test "an obstacle counts up to 2 m beyond a relay" {
  var survey = Survey(Roof { spot: Spot { x: 1010, y: 1000 }, height: 800 })
  survey.add(pines(:mill, 375))
  expect distances(survey, :town_hall).is_empty()
  survey.add(pines(:mill, each(371, 372, 373)))
  expect distances(survey, :town_hall) == [371]
}

test "a stretch counts on another line from the first of its meters within 2 m to the last" {
  var survey = Survey(Roof { spot: Spot { x: 1010, y: 1000 }, height: 800 })
  survey.add(stretched(pines(:mill, 3), 997))
  edges = [Relay.town_hall, :water_tower, :school].map(relay => {
    survey.obstacles_toward(relay).map(it => (Int(it.distance), it.far_edge()))
  })

  expect edges == [[(3, 371)], [(3, 6)], []]
}
