import ./plan { Spot }

// It's 500 m from the town hall.
const home = Roof { spot: Spot { x: 1680, y: 1360 }, height: 700 }
const pines = Obstacle { kind: :trees, distance: 80, shortest: 9, tallest: 14 }

const changing_pines = Draft {
  from: home.spot,
  toward: :town_hall,
  start: pines,
  stated: pines,
  replaces: pines,
}

fn surveyed() -> Survey {
  var survey = Survey(home)
  for toward in [Relay.school, Relay.town_hall] { survey.add(Sighting { toward, obstacle: pines }) }
  survey
}

test "the figures are read up to their limits, and the heights in either order" {
  expect changing_pines.read(home, 499, 499, 200, 1)
    == Obstacle { kind: :trees, distance: 499, shortest: 1, tallest: 200 }
  (distance, first, second) = each((0, 5, 8), (500, 5, 8), (80, 0, 8), (80, 5, 201))
  expect changing_pines.read(home, distance, distance, first, second) is none
}

test "the edges are read in either order, and each has the limits of a distance" {
  (edge, other_edge) = each((1, 499), (499, 1))
  expect changing_pines.read(home, edge, other_edge, 9, 14)
    == Obstacle { ..pines, distance: 1, depth: 498 }
  refused = each(some(0), some(500), none)
  expect changing_pines.read(home, edge, refused, 9, 14) is none
  expect changing_pines.read(home, refused, other_edge, 9, 14) is none
}

test "changing an obstacle leaves its twin toward another relay" {
  taller = Obstacle { ..pines, tallest: 16 }
  after = with_draft(surveyed(), Draft { ..changing_pines, stated: taller })
  expect after.obstacles_toward(:town_hall) == [taller]
  expect after.obstacles_toward(:school) == [pines]
}

test "a change that's refused doesn't cost her the obstacle that she was changing" {
  beyond = each(Obstacle { ..pines, distance: 500 }, Obstacle { ..pines, depth: 420 })
  expect with_draft(surveyed(), Draft { ..changing_pines, stated: beyond }) == surveyed()
  expect with_draft(surveyed(), Draft { ..changing_pines, stated: none }) == surveyed()
}
