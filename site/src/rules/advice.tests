import random
import ./network { Link }
import ./obstacle { Height, Kind, Obstacle }
import ./plan { Spot }
import ./roof { Roof, is_free }
import ./survey { Answer, Question }

// The water tower is 364 m from here, and the town hall is 500 m.
fn survey_at(x: Int = 1680, y: Int = 1360) -> Survey {
  Survey(Roof { spot: Spot { x, y }, height: 700 })
}

fn finish_questions(edit survey: Survey, toward: Relay, pines: Height? = none) {
  if pines is some(tallest) {
    obstacle = Obstacle { kind: :trees, distance: 40, shortest: 1, tallest }
    survey.add(Answer { toward, obstacle })
  }

  for kind in Kind.all { survey.finish(Question { toward, kind }) }
}

fn outcome(survey: Survey, outages: Outages = Outages {}) -> Text {
  in_words(advise(survey, outages).step)
}

fn standby(survey: Survey, down: Relay, outages: Outages = Outages {}) -> Text {
  in_words(advise(survey, outages).standby(down, outages))
}

fn in_words(step: Step) -> Text {
  match step {
    :ask(it) => "ask about {it.relay.name}"
    :recommend(it) => "{it.relay.name} with {it.sections}"
    :give_up => "give up"
  }
}

test "it asks about the nearest relay, and recommends it only after the last answer" {
  var survey = survey_at()
  for kind in Kind.all {
    expect outcome(survey) == "ask about water_tower"
    survey.finish(Question { toward: :water_tower, kind })
  }

  expect outcome(survey) == "water_tower with 0"
}

// Worked out apart from this code, 14 m pines call for 5.42 sections, and 15 m ones for 6.17.
test "six sections are allowed, and a seventh moves on to the next relay" {
  var survey = survey_at()
  finish_questions(edit survey, :water_tower, pines: 14)
  expect outcome(survey) == "water_tower with 6"
  finish_questions(edit survey, :water_tower, pines: 15)
  expect outcome(survey) == "ask about town_hall"
  expect advise(survey, Outages {}).prospect(:water_tower).status == :blocked
}

test "of two links that work, the shorter mast wins, and then the nearer relay" {
  var survey = survey_at()
  finish_questions(edit survey, :town_hall)
  finish_questions(edit survey, :water_tower)
  expect outcome(survey) == "water_tower with 0"
  finish_questions(edit survey, :water_tower, pines: 14)
  expect outcome(survey) == "town_hall with 0"
}

test "beside a recommendation, another relay works only after its own last answer" {
  var survey = survey_at()
  finish_questions(edit survey, :water_tower)
  for kind in [Kind.building, Kind.trees] { survey.finish(Question { toward: :school, kind }) }
  expect advise(survey, Outages {}).prospect(:school).status == :open(:ridge)
  survey.finish(Question { toward: :school, kind: :ridge })
  expect advise(survey, Outages {}).prospect(:school).status == :works
}

test "a relay that loses its path loses its recommendation" {
  var survey = survey_at()
  finish_questions(edit survey, :water_tower)
  outages = Outages { links: [:town_hall_water_tower, :mill_farm] }
  expect outcome(survey, outages) == "ask about town_hall"
  expect advise(survey, outages).prospect(:water_tower).status == :cut_off
  expect outcome(survey, Outages { relays: [:town_hall] }) == "give up"
}

test "behind the eastern hill, each relay is ruled out for its own reason" {
  advice =
    advise(survey_at(x: 2900, y: 1300), Outages { relays: [:mill], links: [:hermitage_castle] })
  expect advice.step == :give_up
  expect advice.prospect(:mill).status == :switched_off
  expect advice.prospect(:farm).status == :cut_off
  expect advice.prospect(:water_tower).status == :behind_ground
  expect advice.prospect(:hermitage).status == :too_far
}

test "a relay that's still open might take a shorter mast" {
  var survey = survey_at()
  finish_questions(edit survey, :water_tower, pines: 14)
  advice = advise(survey, Outages {})
  expect advice.might_beat(6) == Relay.town_hall and advice.might_beat(0) is none
}

test "another relay is the standby only after its last answer" {
  var survey = survey_at()
  finish_questions(edit survey, :water_tower)
  for kind in Kind.all {
    expect standby(survey, :water_tower) == "ask about town_hall"
    survey.finish(Question { toward: :town_hall, kind })
  }

  expect standby(survey, :water_tower) == "town_hall with 0"
}

// From Cal Forner, the town hall is the nearest relay.
test "a standby can't reach the gateway through the relay that's down, but can go round it" {
  var survey = survey_at(x: 1010, y: 1000)
  for relay in [Relay.water_tower, Relay.mill] { finish_questions(edit survey, relay) }
  expect advise(survey, Outages {}).prospect(:mill).path == [:mill, :water_tower, :town_hall]
  expect standby(survey, :water_tower).starts_with("mill with")
  expect standby(survey, :water_tower, Outages { links: [:farm_castle] }) == "ask about town_hall"
}

test "nothing stands by for the gateway" {
  var survey = survey_at()
  for relay in Relay.all { finish_questions(edit survey, relay) }
  expect standby(survey, :town_hall) == "give up"
}

// It spreads out over the links, and shares nothing with the rules' paths.
fn online_without(down: Relay, outages: Outages) -> Set<Relay> {
  var online = Set<Relay>()
  for _ in Relay.all {
    for relay in Relay.all.filter(it => it != down and not outages.relays.has(it)) {
      has_neighbor = Link.all.any(it => {
        not outages.links.has(it)
          and ((it.one == relay and online.has(it.other))
            or (it.other == relay and online.has(it.one)))
      })

      if relay == :town_hall or has_neighbor { online.add(relay) }
    }
  }

  online
}

test "whatever the roof, the answers and the outages, the standby is the best that's left" {
  set_time_limit(120s)
  var rng = random.new(each(0..100))
  var survey = survey_at()
  survey.move_roof(Spot { x: rng.below(3000), y: rng.below(1500) })
  for relay in Relay.all {
    if rng.below(2) == 0 {
      finish_questions(edit survey, relay, pines: 1 + rng.below(16))
    }
  }

  outages = Outages {
    relays: Relay.all.filter(_ => rng.below(10) == 0),
    links: Link.all.filter(_ => rng.below(6) == 0),
  }

  advice = advise(survey, outages)
  for down in Relay.all {
    online = online_without(down, outages)
    usable = Relay.all
      .map(it => advice.prospect(it))
      .filter(it => online.has(it.relay) and it.sections <= 6 and it.line.length() <= 2000)
    finished = usable.filter(it => survey.finished.count(said => said.toward == it.relay) == 3)
    expected: Step = if finished.min_by(it => (it.sections, it.line.length())) is some(best) {
      :recommend(best)
    } else if usable.min_by(it => it.line.length()) is some(nearest) {
      :ask(nearest)
    } else {
      :give_up
    }

    expect advice.standby(down, outages) == expected
  }
}

type Meters = Int where 1 <= it <= 1500

// The textbook's formula in floats, which shares nothing with the rules but the ground.
fn least_room(prospect: Prospect, obstacles: [Obstacle], sections: Int) -> F64 {
  line = prospect.line
  (length, antenna) = (F64(line.ground.size - 1), F64(line.roof) / 100.0 + 1.5 * F64(sections))
  var least = F64.infinity()
  for meter in 1..line.ground.size - 1 {
    height = obstacles
        .filter(it => 0 <= meter - it.distance <= it.depth)
        .map(it => Int(it.tallest))
        .max()
      else 0
    at = F64(meter)
    sight = antenna + (F64(line.relay) / 100.0 - antenna) * at / length
    underside = sight - (0.06 * at * (length - at) / length).sqrt()
    least = min(least, underside - F64(line.ground[meter]) / 100.0 - F64(height))
  }

  least
}

test "from any roof, each mast is just enough" (
  spot: Spot,
  pines: [(Relay, Meters, u8, Height); 3],
) {
  set_time_limit(120s)
  var survey = survey_at()
  survey.move_roof(spot)
  for (toward, distance, depth, tallest) in pines {
    survey.add(Answer {
      toward,
      obstacle: Obstacle { kind: :trees, distance, depth, shortest: 1, tallest },
    })
  }

  for it in advise(survey, Outages {}).prospects {
    obstacles = survey.obstacles_toward(it.relay)
    expect least_room(it, obstacles, it.sections) > -0.000001
    expect it.sections == 0 or least_room(it, obstacles, it.sections - 1) < 0.000001
  }
}

// Where one meter of an answer stands on the line to a relay, if it's within 2 m of any part of
// that line and isn't behind the roof. It's worked out in whole numbers, scaled by `own_length`,
// and shares no geometry with the rules.
fn meter_on(relay: Relay, from: Spot, answer: Answer, meter: Int) -> Int? {
  if answer.toward == relay { return meter }
  (own_length, length) = (from.distance_to(answer.toward.spot()), from.distance_to(relay.spot()))
  x = (answer.toward.x - from.x) * meter
  y = (answer.toward.y - from.y) * meter
  (east, south) = (relay.x - from.x, relay.y - from.y)
  (along, squared) = (x * east + y * south, east * east + south * south)
  if along < 0 { return none }
  limit = (2 * own_length).pow(2)
  is_beside =
    along <= own_length * squared and (x * south - y * east).abs() <= (limit * squared).isqrt()
  is_at_relay = (x - east * own_length).pow(2) + (y - south * own_length).pow(2) <= limit
  if not (is_beside or is_at_relay or meter <= 2) { return none }
  nearest_meter = (2 * along + own_length * length) / (2 * own_length * length)
  nearest_meter.clamp(1, length - 1)
}

fn standing_on(relay: Relay, from: Spot, answer: Answer) -> Obstacle? {
  placed = List
    .filled_by(answer.obstacle.depth + 1, step => answer.obstacle.distance + step)
    .filter_map(meter => meter_on(relay, from, answer, meter))
  (first, last) = (try placed.first(), try placed.last())
  Obstacle { ..answer.obstacle, distance: first, depth: last - first }
}

// The roof is about in line with two relays, and there are obstacles beside it, beside the nearer
// relay and in between. Each is a point, and starts a stretch too if there's room for that.
fn survey_in_line(seed: Int) -> Survey? {
  var rng = random.new(seed)
  (near, far) = (Relay.all[rng.below(8)], Relay.all[rng.below(8)])
  beyond = 0.03 + rng.float() / 2.0
  spot = Spot.nearest(
    F64(near.x + rng.below(7) - 3) + F64(near.x - far.x) * beyond,
    F64(near.y + rng.below(7) - 3) + F64(near.y - far.y) * beyond,
  )
  if not is_free(spot) { return none }
  var survey = survey_at(x: spot.x, y: spot.y)
  length = survey.roof.distance_to(near)
  for distance in [1 + rng.below(5), 1 + rng.below(length), length - 3 + rng.below(7)] {
    toward = [near, far, far][rng.below(3)]
    point = Obstacle { kind: :trees, distance, shortest: 1, tallest: 5 + rng.below(25) }
    stretch = Obstacle {
      ..point,
      depth: 1 + rng.below([10, length][rng.below(2)]),
      tallest: 5 + rng.below(25),
    }

    for obstacle in [point, stretch] { survey.add(Answer { toward, obstacle }) }
  }

  survey
}

test "each mast is just enough for all that she stated within 2 m of its line" {
  set_time_limit(120s)
  survey = survey_in_line(each(0..300)) else return
  for it in advise(survey, Outages { relays: [:mill] }).prospects {
    obstacles = survey.answers.filter_map(answer => standing_on(it.relay, survey.roof.spot, answer))
    expect Set.of(survey.obstacles_toward(it.relay)) == Set.of(obstacles)
    expect least_room(it, obstacles, it.sections) > -0.000001
    expect it.sections == 0 or least_room(it, obstacles, it.sections - 1) < 0.000001
  }
}

test "lengthening an obstacle never shortens the mast toward any relay" {
  set_time_limit(120s)
  seed = each(0..60)
  before = survey_in_line(seed) else return
  var rng = random.new(seed), after = copy before
  answer = before.answers[rng.below(before.answers.size)]
  near = 1 + rng.below(answer.obstacle.distance)
  far = answer.obstacle.far_edge()
    + rng.below(before.roof.distance_to(answer.toward) - answer.obstacle.far_edge())
  after.remove(answer)
  after.add(Answer {
    ..answer,
    obstacle: Obstacle { ..answer.obstacle, distance: near, depth: far - near },
  })

  (old_advice, new_advice) = (advise(before, Outages {}), advise(after, Outages {}))
  for relay in Relay.all {
    expect new_advice.prospect(relay).sections >= old_advice.prospect(relay).sections
  }
}
