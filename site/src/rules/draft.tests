import ./roof { Roof }

// It's 500 m from the town hall.
const home = Roof { spot: Spot { x: 1680, y: 1360 }, height: 700 }
const pines = Obstacle { kind: :trees, distance: 80, shortest: 9, tallest: 14 }

const changing_pines = Draft { from: home.spot, toward: :town_hall, kind: :trees, replaces: pines }

fn surveyed() -> Survey {
  var survey = Survey(home)
  for toward in [Relay.school, Relay.town_hall] { survey.add(Answer { toward, obstacle: pines }) }
  survey
}

test "the figures are read up to their limits, and the heights in either order" {
  expect changing_pines.read(499, 499, 200, 1)
    == :accepted(Obstacle { kind: :trees, distance: 499, shortest: 1, tallest: 200 })
  (distance, first, second, refusal) = each(
    (0, 5, 8, Reading.bad_distance),
    (500, 5, 8, Reading.bad_distance),
    (80, 0, 8, Reading.bad_heights),
    (80, 5, 201, Reading.bad_heights),
  )
  expect changing_pines.read(distance, distance, first, second) == refusal
}

test "the edges are read in either order, and each has the limits of a distance" {
  (edge, other_edge) = each((1, 499), (499, 1))
  expect changing_pines.read(edge, other_edge, 9, 14)
    == :accepted(Obstacle { ..pines, distance: 1, depth: 498 })
  refused = each(some(0), some(500), none)
  expect changing_pines.read(edge, refused, 9, 14) == :bad_other_edge
  expect changing_pines.read(refused, other_edge, 9, 14) == :bad_distance
}

test "changing an obstacle leaves its twin toward another relay" {
  taller = Obstacle { ..pines, tallest: 16 }
  after = with_draft(surveyed(), changing_pines, taller)
  expect after.obstacles_toward(:town_hall) == [taller]
  expect after.obstacles_toward(:school) == [pines]
}

test "a change that's refused doesn't cost her the obstacle that she was changing" {
  beyond = each(Obstacle { ..pines, distance: 500 }, Obstacle { ..pines, depth: 420 })
  expect with_draft(surveyed(), changing_pines, beyond) == surveyed()
  expect with_draft(surveyed(), changing_pines, none) == surveyed()
}
