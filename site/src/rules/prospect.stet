// What the survey says about one relay.
import ./mast { Line, clears, max_sections, passes_over, will_do }
import ./network { Outages, Relay, is_working_path, path_to_gateway }
import ./obstacle { Kind, Obstacle }
import ./roof { radio_range }
import ./survey { Question, Survey }

pub type Status =
  | switched_off
  | cut_off  // It's on, but has no path to the gateway.
  | too_far
  | behind_ground  // The ground alone calls for too tall a mast.
  | blocked        // One of her obstacles does.
  | open(Kind)     // Nothing rules it out so far, and this is the next question.
  | works

// `path` leads to the gateway, and is empty if none does. `sections` is the mast that clears all
// that's known so far.
pub data Prospect { relay: Relay, line: Line, path: List<Relay>, sections: Int, status: Status }

// Whether the page puts the relay forward, to ask about or to recommend.
pub fn Prospect.is_offered(self) -> Bool { @status is :open(_) | :works }

// Whether her answers have a say in what becomes of it.
pub fn Prospect.can_be_surveyed(self) -> Bool { @status is :open(_) | :works | :blocked }

// The mast to draw and to measure from. If none will do, that's the tallest there is.
pub fn Prospect.buildable_sections(self) -> Int { min(@sections, max_sections) }

// The brief's three rules: the relay has its own working path, the mast clears the tallest estimate
// of every obstacle, and no shorter mast does. It can also be built, and is within radio range.
pub spec fn is_sound(it: Prospect, survey: Survey, outages: Outages) -> Bool {
  obstacles = survey.obstacles_toward(it.relay)
  is_working_path(it.path, it.relay, outages)
    and will_do(it.line, obstacles, it.sections)
    and every fewer in 0..it.sections { not will_do(it.line, obstacles, fewer) }
    and 0 <= it.sections <= 6
    and it.line.length() <= 2000
}

// The mast clears the tallest estimate at every meter of all that she stated toward the relay, and
// at every meter that counts on its line of all that she stated toward any other.
pub spec fn clears_all_stated(it: Prospect, survey: Survey) -> Bool {
  every answer in survey.answers {
    if answer.toward == it.relay {
      clears(it.line, it.sections, answer.obstacle)
    } else if answer.obstacle_toward(it.relay, survey.roof) is some(here) {
      every meter in here.distance..=here.distance + here.depth {
        passes_over(it.line, it.sections, meter, answer.obstacle.tallest)
      }
    }
  }
}

// There's a real reason to pass the relay over.
pub spec fn is_hopeless(it: Prospect, survey: Survey, outages: Outages) -> Bool {
  has_no_path(it.relay, outages)
    or it.line.length() > 2000
    or no_mast_will_do(it.line, survey.obstacles_toward(it.relay))
}

spec fn has_no_path(relay: Relay, outages: Outages) -> Bool {
  every path: List<Relay> { not is_working_path(path, relay, outages) }
}

spec fn no_mast_will_do(line: Line, obstacles: [Obstacle]) -> Bool {
  every sections in 0..=6 { not will_do(line, obstacles, sections) }
}

pub spec fn is_fully_surveyed(relay: Relay, survey: Survey) -> Bool {
  every kind: Kind { survey.finished.has(Question { toward: relay, kind }) }
}

// What the page says about a relay is so, whether it's advised or she has only chosen to look at
// it.
pub spec fn has_true_status(it: Prospect, survey: Survey, outages: Outages) -> Bool {
  match it.status {
    :switched_off => outages.relays.has(it.relay)
    :cut_off => not outages.relays.has(it.relay) and has_no_path(it.relay, outages)
    :too_far => it.line.length() > 2000
    :behind_ground => no_mast_will_do(it.line, [])
    :blocked =>
      will_do(it.line, [], 6) and no_mast_will_do(it.line, survey.obstacles_toward(it.relay))
    :open(kind) => is_sound(it, survey, outages) and survey.next_question(it.relay) == kind
    :works => is_sound(it, survey, outages) and is_fully_surveyed(it.relay, survey)
  }
}

pub fn assess(relay: Relay, survey: Survey, outages: Outages) -> Prospect {
  claim result.relay == relay and result.line == survey.roof.line_to(relay)
  claim if result.is_offered() { clears_all_stated(result, survey) }
  claim if not result.is_offered() { is_hopeless(result, survey, outages) }
  claim if result.is_offered() {
    (result.status == :works) == is_fully_surveyed(relay, survey)
  }

  claim has_true_status(result, survey, outages)

  // These are shown for a relay that's ruled out too.
  claim result.sections >= 0 and every sections: Int {
    (sections >= 0 and will_do(result.line, survey.obstacles_toward(relay), sections))
      == (sections >= result.sections)
  }

  claim if result.path.is_empty() {
    has_no_path(relay, outages)
  } else {
    is_working_path(result.path, relay, outages)
  }

  line = survey.roof.line_to(relay)
  path = path_to_gateway(relay, outages)
  sections = line.sections_needed(survey.obstacles_toward(relay))
  prove every answer in survey.answers {
    if answer.obstacle_toward(relay, survey.roof) is some(here) { clears(line, sections, here) }
  }

  status: Status = if path is none {
    if outages.relays.has(relay) { :switched_off } else { :cut_off }
  } else if line.length() > radio_range {
    :too_far
  } else if sections > max_sections {
    if line.sections_needed([]) > max_sections { :behind_ground } else { :blocked }
  } else if survey.next_question(relay) is some(kind) {
    :open(kind)
  } else {
    :works
  }

  Prospect { relay, line, path: path else [], sections, status }
}

// However she lengthens her answers, or adds to them, no relay gets a shorter mast.
pub proof fn lengthening_never_shortens_a_mast(
  before: Survey,
  after: Survey,
  relay: Relay,
  outages: Outages,
) {
  require after.roof == before.roof
  require every answer in before.answers {
    any longer in after.answers { longer.takes_in(answer) }
  }

  claim if assess(relay, before, outages) returns was
      and assess(relay, after, outages) returns now {
    now.sections >= was.sections
  }

  (was, now) = (assess(relay, before, outages), assess(relay, after, outages))
  (parts, wholes) = (before.obstacles_toward(relay), after.obstacles_toward(relay))

  // What counted on this line before is part of something that counts there now.
  prove every answer in before.answers {
    every longer in after.answers {
      if longer.takes_in(answer) and answer.obstacle_toward(relay, before.roof) is some(part) {
        longer.obstacle_toward(relay, after.roof) is some(whole) and whole.takes_in(part)
      }
    }
  }

  prove every part in parts {
    any whole in wholes { whole.takes_in(part) }
  }

  prove every part in parts { clears(now.line, now.sections, part) }
  prove will_do(was.line, parts, now.sections)
}
