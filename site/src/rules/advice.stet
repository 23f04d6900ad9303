// Which relay to ask about, which link to recommend, and which to fall back on.
import ./network { Outages, Relay, is_working_path, path_to_gateway }
import ./prospect {
  Prospect, assess, clears_all_stated, has_true_status, is_fully_surveyed, is_hopeless, is_sound,
}
import ./survey { Survey }

pub type Step = ask(Prospect) | recommend(Prospect) | give_up

// `prospects` has every relay, nearest first.
pub type Advice { pub readonly prospects: List<Prospect>, pub readonly step: Step }
  claim is_nearest_first(@prospects)

pub fn advise(survey: Survey, outages: Outages) -> Advice {
  // Each prospect is judged along its own line from her roof.
  claim every it in result.prospects {
    if survey.roof.line_to(it.relay) returns line { it.line == line }
  }

  claim every relay: Relay {
    any it in result.prospects { it.relay == relay }
  }

  // The brief's three rules, which `is_sound` spells out. The link clears the tallest estimate of
  // every obstacle, its mast is the fewest sections that will do, and its relay has a working path.
  claim if result.step is :ask(it) | :recommend(it) {
    result.prospects.has(it) and is_sound(it, survey, outages)
  }

  // The same three rules hold for every other relay that's offered. So a sheet that says "would
  // work too" is as sound as the recommended one, and as fully surveyed.
  claim every it in result.prospects { has_true_status(it, survey, outages) }

  // She's never sent to buy poles for a line that she hasn't looked along.
  claim if result.step is :recommend(it) { is_fully_surveyed(it.relay, survey) }

  // Nothing that she mentioned is left standing in the cigar of a link that's put forward.
  claim every it in result.prospects {
    if it.status is :open(_) | :works { clears_all_stated(it, survey) }
  }

  // She's never turned away while any relay could still take her.
  claim if result.step is :give_up {
    every it in result.prospects { is_hopeless(it, survey, outages) }
  }

  claim is_nearest_first(result.prospects) and is_right_step(result.step, result.prospects)

  prospects =
    Relay.all.map(relay => assess(relay, survey, outages)).sorted_by(it => it.line.length())
  step = next_step(prospects)
  Advice { prospects, step }
}

spec fn is_nearest_first(prospects: [Prospect]) -> Bool {
  every later in 0..prospects.size {
    every earlier in 0..later {
      prospects[earlier].line.length() <= prospects[later].line.length()
    }
  }
}

// Of the links that work, the one with the shortest mast is recommended, and the nearer one wins a
// tie. Until there's one, the most promising relay is the nearest that hasn't been ruled out.
spec fn is_right_step(step: Step, prospects: [Prospect]) -> Bool {
  match step {
    :recommend(best) => best.status == :works and every it in prospects {
      if it.status == :works {
        best.sections < it.sections
          or (best.sections == it.sections and best.line.length() <= it.line.length())
      }
    }
    :ask(next) => next.status is :open(_) and every it in prospects {
      it.status != :works and if it.status is :open(_) { next.line.length() <= it.line.length() }
    }
    :give_up => every it in prospects { it.status is not (:open(_) | :works) }
  }
}

fn next_step(prospects: [Prospect]) -> Step {
  proved require is_nearest_first(prospects)
  claim is_right_step(result, prospects)
  claim if result is :ask(it) | :recommend(it) { prospects.has(it) }

  if prospects.filter(it => it.status == :works).min_by(it => it.sections) is some(best) {
    return :recommend(best)
  }

  :ask(prospects.first_where(it => it.is_offered()) else return :give_up)
}

pub fn Advice.prospect(self, relay: Relay) -> Prospect {
  claim result.relay == relay and @prospects.has(result)

  @prospects.first_where(it => it.relay == relay) else panic("every relay is assessed")
}

// The relay that the advice is about, unless none will do.
pub fn Advice.relay(self) -> Relay? {
  claim (result is none) == (@step == :give_up)
  claim if @step is :ask(it) | :recommend(it) { result == it.relay }

  match @step {
    :ask(it) | :recommend(it) => it.relay
    :give_up => none
  }
}

// The nearest relay that she hasn't finished with, and that could still take a shorter mast.
pub fn Advice.might_beat(self, sections: Int) -> Relay? {
  claim if result is some(relay) {
    any it in @prospects {
      it.relay == relay and it.status is :open(_) and it.sections < sections
    }
  } else {
    every it in @prospects {
      if it.status is :open(_) { it.sections >= sections }
    }
  }

  @prospects.first_where(it => it.status is :open(_) and it.sections < sections)?.relay
}

// The advice among the relays that would still reach the gateway if `down` went down. The one that
// it recommends is the standby, and one that it asks about could still become that. Either is given
// as on its own sheet, so its `path` may lead through `down`.
pub fn Advice.standby(self, down: Relay, outages: Outages) -> Step {
  claim if result is :ask(it) | :recommend(it) {
    @prospects.has(it) and outlasts(it.relay, down, outages)
  }

  claim is_right_step(result, @prospects.filter(it => outlasts(it.relay, down, outages)))

  var after = copy outages
  after.set_power(down, false)
  prove every path: List<Relay>, from: Relay {
    is_working_path(path, from, after)
      == (is_working_path(path, from, outages) and not path.has(down))
  }

  next_step(@prospects.filter(it => path_to_gateway(it.relay, after) is not none))
}

// The relay has a working path to the gateway that `down` is no part of.
spec fn outlasts(relay: Relay, down: Relay, outages: Outages) -> Bool {
  any path: List<Relay> { is_working_path(path, relay, outages) and not path.has(down) }
}

// When her relay goes down, the sheet doesn't send her back to it, or along a line that she hasn't
// looked at, or with a mast that's too short for what she saw.
pub proof fn a_standby_is_safe_to_turn_to(survey: Survey, outages: Outages, down: Relay) {
  claim if advise(survey, outages) returns advice
      and advice.standby(down, outages) returns :recommend(it) {
    it.relay != down
      and is_fully_surveyed(it.relay, survey)
      and is_sound(it, survey, outages)
      and clears_all_stated(it, survey)
  }

  // If the gateway is down, no relay is any use.
  claim if advise(survey, outages) returns advice
      and advice.standby(:town_hall, outages) returns step {
    step == :give_up
  }
}

// The ruled-out relays that are nearer than the advised one, or all of them if none will do.
pub fn Advice.passed_over(self) -> List<Prospect> {
  nearer = @prospects.find_where(it => it.relay == @relay()) else @prospects.size
  @prospects[..nearer].filter(it => not it.is_offered())
}
