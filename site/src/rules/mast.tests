import ./obstacle { Height }

// Over 600 m of level ground, from a 10 m roof to a 10 m relay. Halfway, the cigar's radius is 3 m
// and each section lifts it by 0.75 m.
fn level_line() -> Line {
  Line { roof: 1000, relay: 1000, ground: List.filled(601, 0) }
}

fn trees(distance: Int, shortest: Height, tallest: Height) -> Obstacle {
  Obstacle { kind: :trees, distance, shortest, tallest }
}

test "a clear line needs no pole" {
  expect level_line().sections_needed([]) == 0
  expect level_line().sections_needed([trees(300, 5, 7)]) == 0
}

test "part of a section counts as a whole one, and an exact fit takes no more" {
  expect level_line().sections_needed([trees(300, 8, 8)]) == 2
  expect level_line().sections_needed([trees(300, 10, 10)]) == 4
}

test "the tallest estimate is the one that counts" {
  expect level_line().sections_needed([trees(300, 1, 10)]) == 4
}

test "the obstacle that decides isn't always the tallest, the nearest or the last" {
  obstacles = [trees(10, 12, 12), trees(500, 9, 9), trees(20, 3, 3)]
  expect level_line().sections_needed(obstacles) == 5
}

test "an obstacle stands on the ground where it is" {
  var line = level_line()
  line.ground[300] = 600
  expect line.sections_needed([trees(300, 4, 4)]) == 4
}

test "the ground itself can be in the way" {
  var line = level_line()
  line.ground[300] = 1000
  expect line.sections_needed([]) == 4
}

test "something at either very end counts" {
  expect level_line().sections_needed([trees(1, 11, 11)]) == 1
  expect level_line().sections_needed([trees(599, 10, 10)]) == 98
}

test "a stretch is as hard as its worst meter, on the ground there, and stops at its edges" {
  (bump, sections, room) =
    each((279, 0, 0), (280, 4, -300), (300, 4, -300), (320, 5, -300), (321, 0, 0))
  var line = level_line()
  line.ground[bump] = 300
  wood = Obstacle { ..trees(280, 5, 7), depth: 40 }
  expect line.sections_needed([wood]) == sections and line.sections_for(wood) == sections
  expect line.room_over(wood, 0) == room
}
