// Choosing which of the hints that finding.stet has found to list.
import ./finding { corrects, is_found, possible_hints, runs_into, spans }
import ./landmarks { Landmark }
import ./mast { Line, clears, is_as_hard, lower_is_passed, taller_is_as_hard, will_do }
import ./network { Relay }
import ./obstacle { Obstacle }
import ./plan { Course }
import ./suggestion { Hint, is_in_place }
import ./survey { Survey }

// Nearest first, and without those that she has corrected or matched.
pub fn hints_toward(relay: Relay, survey: Survey, line: Line) -> List<Hint> {
  spec possible = possible_hints(relay, survey)
  spec stated = survey.obstacles_toward(relay)
  spec way = Course(survey.roof.spot, relay.spot())
  claim is_fair_choice(result, possible, stated, line)
  claim loses_no_warning(result, possible, stated, line)
  claim hides_nothing_taller(result, possible, stated, line)
  claim every landmark: Landmark {
    warns_of(result, stated, landmark, landmark.tallest, way, line)
  }

  claim every landmark: Landmark, it: Obstacle {
    if corrects(it, landmark, survey) { warns_of(result, stated, landmark, it.tallest, way, line) }
  }

  claim every later in 0..result.size {
    every earlier in 0..later {
      (one, other) = (result[earlier].obstacle, result[later].obstacle)
      one.distance <= other.distance and not one.coincides_with(other)
    }
  }

  found = possible_hints(relay, survey)
  obstacles = survey.obstacles_toward(relay)
  listed = left_out(found, obstacles, line).sorted_by(it => it.obstacle.distance)
  proof plan_is_warned_of(listed, found, obstacles, way, line)
  listed
}

fn left_out(possible: [Hint], stated: [Obstacle], line: Line) -> List<Hint> {
  require possible.all(it => it.obstacle.far_edge() < line.length())
  require stated.all(it => it.far_edge() < line.length())

  claim is_fair_choice(result, possible, stated, line)
  claim loses_no_warning(result, possible, stated, line)
  claim hides_nothing_taller(result, possible, stated, line)
  claim every later in 0..result.size {
    every earlier in 0..later { not repeats(result[later], result[earlier], line) }
  }

  unanswered = possible.filter(hint => not stated.any(it => hint.is_answered_by(it, line)))
  tallest = tallest_with_same_edges(unanswered)
  listed = without_repeats(tallest, line)
  prove every hint in unanswered {
    any it in listed { repeats(hint, it, line) }
  } by {
    if tallest.first_where(it => stands_over(it, hint)) is some(top) {
      taller_is_as_hard(line, top.obstacle, hint.obstacle)
    }
  }

  listed
}

// One answer corrects all the hints of its kind with its two edges, so she's shown only the
// tallest.
fn tallest_with_same_edges(hints: [Hint]) -> List<Hint> {
  claim every it in result {
    hints.has(it) and every hint in hints {
      if it.shares_edges(hint) { it.obstacle.tallest >= hint.obstacle.tallest }
    }
  }

  claim every hint in hints {
    any it in result { stands_over(it, hint) }
  }

  kept = hints.filter(hint => {
    not hints.any(it => it.shares_edges(hint) and it.obstacle.tallest > hint.obstacle.tallest)
  })

  prove every hint in hints {
    any it in kept { stands_over(it, hint) }
  } by {
    top = hints.filter(it => it.shares_edges(hint)).max_by(it => it.obstacle.tallest)
    prove top is some(it) and kept.has(it)
  }

  kept
}

fn without_repeats(hints: [Hint], line: Line) -> List<Hint> {
  require hints.all(it => it.obstacle.far_edge() < line.length())

  claim every it in result { hints.has(it) }
  claim every hint in hints {
    any it in result { repeats(hint, it, line) }
  }

  claim every later in 0..result.size {
    every earlier in 0..later { not repeats(result[later], result[earlier], line) }
  }

  var found = List<Hint>()
  for hint in hints {
    if not found.any(it => it.says_as_much(hint.obstacle, line)) { found.push(hint) }
  }

  found
}

// A hint goes if she has corrected or matched it, and otherwise only if it repeats one that stays.
spec fn is_fair_choice(listed: [Hint], possible: [Hint], stated: [Obstacle], line: Line) -> Bool {
  is_none_lost = every hint in possible {
    listed.has(hint)
      or is_corrected(hint, stated)
      or is_matched(hint, stated, line)
      or any it in listed { repeats(hint, it, line) }
  }

  is_none_lost and every hint in listed {
    possible.has(hint) and not is_corrected(hint, stated) and not is_matched(hint, stated, line)
  }
}

// If a mast that clears her answers is too short for something that she hasn't corrected, she's
// warned of something of that kind for which it's too short.
spec fn loses_no_warning(listed: [Hint], possible: [Hint], stated: [Obstacle], line: Line) -> Bool {
  every sections: u32 {
    every hint in possible {
      if will_do(line, stated, sections)
          and not is_corrected(hint, stated)
          and not clears(line, sections, hint.obstacle) {
        any it in listed {
          it.obstacle.kind == hint.obstacle.kind and not clears(line, sections, it.obstacle)
        }
      }
    }
  }
}

// Saving a listed hint as it stands corrects every hint of that kind with those edges. So none of
// those that she hasn't dealt with may be taller.
spec fn hides_nothing_taller(
  listed: [Hint],
  possible: [Hint],
  stated: [Obstacle],
  line: Line,
) -> Bool {
  every it in listed {
    every hint in possible {
      if is_corrected(hint, [it.obstacle]) and not is_matched(hint, stated, line) {
        hint.obstacle.tallest <= it.obstacle.tallest
      }
    }
  }
}

// If the landmark is this tall, no mast that clears her answers runs into it without a warning,
// unless she has given her own heights for just the part of it that's on this line.
spec fn warns_of(
  listed: [Hint],
  stated: [Obstacle],
  landmark: Landmark,
  height: Int,
  course: Course,
  line: Line,
) -> Bool {
  every sections: u32 {
    is_warned = any it in listed {
      it.obstacle.kind == landmark.kind and not clears(line, sections, it.obstacle)
    }

    has_corrected = any it in stated { spans(it, landmark, course) }
    if will_do(line, stated, sections) and runs_into(landmark, height, course, line, sections) {
      is_warned or has_corrected
    }
  }
}

spec fn repeats(hint: Hint, other: Hint, line: Line) -> Bool {
  other.obstacle.kind == hint.obstacle.kind
    and is_in_place(hint.obstacle, other)
    and other.obstacle.tallest >= hint.obstacle.tallest
    and is_as_hard(line, other.obstacle, hint.obstacle)
}

spec fn stands_over(hint: Hint, other: Hint) -> Bool {
  hint.shares_edges(other) and hint.obstacle.tallest >= other.obstacle.tallest
}

spec fn is_corrected(hint: Hint, stated: [Obstacle]) -> Bool {
  any it in stated {
    it.kind == hint.obstacle.kind
      and it.distance == hint.obstacle.distance
      and it.far_edge() == hint.obstacle.far_edge()
  }
}

spec fn is_matched(hint: Hint, stated: [Obstacle], line: Line) -> Bool {
  any it in stated {
    it.kind == hint.obstacle.kind and is_in_place(it, hint) and is_as_hard(line, it, hint.obstacle)
  }
}

proof fn plan_is_warned_of(
  listed: [Hint],
  found: [Hint],
  stated: [Obstacle],
  course: Course,
  line: Line,
) {
  require loses_no_warning(listed, found, stated, line)
  claim every landmark: Landmark, height: Int {
    if is_found(found, landmark, height, course) {
      warns_of(listed, stated, landmark, height, course, line)
    }
  }

  lower_is_passed(line)
  prove every landmark: Landmark, height: Int {
    if is_found(found, landmark, height, course) {
      warns_of(listed, stated, landmark, height, course, line)
    }
  } by {
    if found.first_where(
      it => it.obstacle.tallest >= height and spans(it.obstacle, landmark, course)
    ) is some(hint) {
      prove every sections: u32 {
        if runs_into(landmark, height, course, line, sections) {
          not clears(line, sections, hint.obstacle)
        }
      }

      prove if is_corrected(hint, stated) {
        any it in stated { spans(it, landmark, course) }
      }
    }
  }
}
