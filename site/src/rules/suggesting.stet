// Choosing which of the suggestions that finding.stet has found to list.
import ./finding { corrects, is_found, possible_suggestions, runs_into, spans }
import ./landmarks { Landmark }
import ./mast { Line, clears, is_as_hard, lower_is_passed, taller_is_as_hard, will_do }
import ./network { Relay }
import ./obstacle { Obstacle }
import ./plan { Course }
import ./suggestion { Suggestion, is_in_place }
import ./survey { Survey }

// Nearest first, and without those that she has corrected or matched.
pub fn suggestions_toward(relay: Relay, survey: Survey, line: Line) -> List<Suggestion> {
  spec possible = possible_suggestions(relay, survey)
  spec stated = survey.obstacles_toward(relay)
  spec way = Course(survey.roof.spot, relay.spot())
  claim is_fair_choice(result, possible, stated, line)
  claim loses_no_warning(result, possible, stated, line)
  claim hides_nothing_taller(result, possible, stated, line)
  claim every landmark: Landmark {
    warns_of(result, stated, landmark, landmark.tallest, way, line)
  }

  claim every landmark: Landmark, it: Obstacle {
    if corrects(it, landmark, survey) { warns_of(result, stated, landmark, it.tallest, way, line) }
  }

  claim every later in 0..result.size {
    every earlier in 0..later {
      (one, other) = (result[earlier].obstacle, result[later].obstacle)
      one.distance <= other.distance and not one.coincides_with(other)
    }
  }

  found = possible_suggestions(relay, survey)
  obstacles = survey.obstacles_toward(relay)
  listed = left_out(found, obstacles, line).sorted_by(it => it.obstacle.distance)
  proof plan_is_warned_of(listed, found, obstacles, way, line)
  listed
}

fn left_out(possible: [Suggestion], stated: [Obstacle], line: Line) -> List<Suggestion> {
  require possible.all(it => it.obstacle.far_edge() < line.length())
  require stated.all(it => it.far_edge() < line.length())

  claim is_fair_choice(result, possible, stated, line)
  claim loses_no_warning(result, possible, stated, line)
  claim hides_nothing_taller(result, possible, stated, line)
  claim every later in 0..result.size {
    every earlier in 0..later { not repeats(result[later], result[earlier], line) }
  }

  unsettled =
    possible.filter(suggestion => not stated.any(it => suggestion.is_settled_by(it, line)))
  tallest = tallest_with_same_edges(unsettled)
  listed = without_repeats(tallest, line)
  prove every suggestion in unsettled {
    any it in listed { repeats(suggestion, it, line) }
  } by {
    if tallest.first_where(it => stands_over(it, suggestion)) is some(top) {
      taller_is_as_hard(line, top.obstacle, suggestion.obstacle)
    }
  }

  listed
}

// One answer corrects all the suggestions of its kind with its two edges, so she's shown only the
// tallest.
fn tallest_with_same_edges(suggestions: [Suggestion]) -> List<Suggestion> {
  claim every it in result {
    suggestions.has(it) and every suggestion in suggestions {
      if it.shares_edges(suggestion) { it.obstacle.tallest >= suggestion.obstacle.tallest }
    }
  }

  claim every suggestion in suggestions {
    any it in result { stands_over(it, suggestion) }
  }

  kept = suggestions.filter(suggestion => {
    not suggestions.any(
      it => it.shares_edges(suggestion) and it.obstacle.tallest > suggestion.obstacle.tallest
    )
  })

  prove every suggestion in suggestions {
    any it in kept { stands_over(it, suggestion) }
  } by {
    top = suggestions.filter(it => it.shares_edges(suggestion)).max_by(it => it.obstacle.tallest)
    prove top is some(it) and kept.has(it)
  }

  kept
}

fn without_repeats(suggestions: [Suggestion], line: Line) -> List<Suggestion> {
  require suggestions.all(it => it.obstacle.far_edge() < line.length())

  claim every it in result { suggestions.has(it) }
  claim every suggestion in suggestions {
    any it in result { repeats(suggestion, it, line) }
  }

  claim every later in 0..result.size {
    every earlier in 0..later { not repeats(result[later], result[earlier], line) }
  }

  var found = List<Suggestion>()
  for suggestion in suggestions {
    if not found.any(it => it.says_as_much(suggestion.obstacle, line)) { found.push(suggestion) }
  }

  found
}

// A suggestion goes if she has corrected or matched it, and otherwise only if it repeats one that
// stays.
spec fn is_fair_choice(
  listed: [Suggestion],
  possible: [Suggestion],
  stated: [Obstacle],
  line: Line,
) -> Bool {
  is_none_lost = every suggestion in possible {
    listed.has(suggestion)
      or is_corrected(suggestion, stated)
      or is_matched(suggestion, stated, line)
      or any it in listed { repeats(suggestion, it, line) }
  }

  is_none_lost and every suggestion in listed {
    possible.has(suggestion)
      and not is_corrected(suggestion, stated)
      and not is_matched(suggestion, stated, line)
  }
}

// If a mast that clears her answers is too short for something that she hasn't corrected, she's
// warned of something of that kind for which it's too short.
spec fn loses_no_warning(
  listed: [Suggestion],
  possible: [Suggestion],
  stated: [Obstacle],
  line: Line,
) -> Bool {
  every sections: u32 {
    every suggestion in possible {
      if will_do(line, stated, sections)
          and not is_corrected(suggestion, stated)
          and not clears(line, sections, suggestion.obstacle) {
        any it in listed {
          it.obstacle.kind == suggestion.obstacle.kind and not clears(line, sections, it.obstacle)
        }
      }
    }
  }
}

// Saving a listed suggestion as it stands corrects every suggestion of that kind with those edges.
// So none of those that she hasn't dealt with may be taller.
spec fn hides_nothing_taller(
  listed: [Suggestion],
  possible: [Suggestion],
  stated: [Obstacle],
  line: Line,
) -> Bool {
  every it in listed {
    every suggestion in possible {
      if is_corrected(suggestion, [it.obstacle]) and not is_matched(suggestion, stated, line) {
        suggestion.obstacle.tallest <= it.obstacle.tallest
      }
    }
  }
}

// If the landmark is this tall, no mast that clears her answers runs into it without a warning,
// unless she has given her own heights for just the part of it that's on this line.
spec fn warns_of(
  listed: [Suggestion],
  stated: [Obstacle],
  landmark: Landmark,
  height: Int,
  course: Course,
  line: Line,
) -> Bool {
  every sections: u32 {
    is_warned = any it in listed {
      it.obstacle.kind == landmark.kind and not clears(line, sections, it.obstacle)
    }

    has_corrected = any it in stated { spans(it, landmark, course) }
    if will_do(line, stated, sections) and runs_into(landmark, height, course, line, sections) {
      is_warned or has_corrected
    }
  }
}

spec fn repeats(suggestion: Suggestion, other: Suggestion, line: Line) -> Bool {
  other.obstacle.kind == suggestion.obstacle.kind
    and is_in_place(suggestion.obstacle, other)
    and other.obstacle.tallest >= suggestion.obstacle.tallest
    and is_as_hard(line, other.obstacle, suggestion.obstacle)
}

spec fn stands_over(suggestion: Suggestion, other: Suggestion) -> Bool {
  suggestion.shares_edges(other) and suggestion.obstacle.tallest >= other.obstacle.tallest
}

spec fn is_corrected(suggestion: Suggestion, stated: [Obstacle]) -> Bool {
  any it in stated {
    it.kind == suggestion.obstacle.kind
      and it.distance == suggestion.obstacle.distance
      and it.far_edge() == suggestion.obstacle.far_edge()
  }
}

spec fn is_matched(suggestion: Suggestion, stated: [Obstacle], line: Line) -> Bool {
  any it in stated {
    it.kind == suggestion.obstacle.kind
      and is_in_place(it, suggestion)
      and is_as_hard(line, it, suggestion.obstacle)
  }
}

proof fn plan_is_warned_of(
  listed: [Suggestion],
  found: [Suggestion],
  stated: [Obstacle],
  course: Course,
  line: Line,
) {
  require loses_no_warning(listed, found, stated, line)
  claim every landmark: Landmark, height: Int {
    if is_found(found, landmark, height, course) {
      warns_of(listed, stated, landmark, height, course, line)
    }
  }

  lower_is_passed(line)
  prove every landmark: Landmark, height: Int {
    if is_found(found, landmark, height, course) {
      warns_of(listed, stated, landmark, height, course, line)
    }
  } by {
    if found.first_where(
      it => it.obstacle.tallest >= height and spans(it.obstacle, landmark, course)
    ) is some(suggestion) {
      prove every sections: u32 {
        if runs_into(landmark, height, course, line, sections) {
          not clears(line, sections, suggestion.obstacle)
        }
      }

      prove if is_corrected(suggestion, stated) {
        any it in stated { spans(it, landmark, course) }
      }
    }
  }
}
