// From the figures in the form to the obstacle in the survey.
import ./advice { advise }
import ./mast { passes_over }
import ./network { Outages, Relay }
import ./obstacle { Height, Obstacle }
import ./plan { Spot }
import ./roof { Roof }
import ./survey { Sighting, Survey }

// An obstacle that's in the form, which opened with `start` while her roof was at `from`. `stated`
// is what would be saved, and is none while a figure is refused. `replaces` is the saved one that
// it started from, if any.
pub data Draft {
  from: Spot,
  toward: Relay,
  start: Obstacle,
  stated: Obstacle?,
  replaces: Obstacle? = none,
}

// The obstacle that the form's three figures describe, unless one is missing or refused.
pub fn Draft.read(self, roof: Roof, distance: Int?, first: Int?, second: Int?) -> Obstacle? {
  claim (result is not none)
    == (is_within(distance, 1, roof.distance_to(@toward) - 1)
      and is_within(first, 1, 200)
      and is_within(second, 1, 200))
  claim if result is some(it) {
    it.kind == @start.kind and distance == it.distance and are_heights(first, second, it)
  }

  (shortest, tallest) = try in_order(first, second)
  Obstacle { kind: @start.kind, distance: try @on_line(roof, distance), shortest, tallest }
}

spec fn is_within(figure: Int?, low: Int, high: Int) -> Bool {
  figure is some(it) and low <= it <= high
}

spec fn are_heights(first: Int?, second: Int?, it: Obstacle) -> Bool {
  (first == Int(it.shortest) and second == Int(it.tallest))
    or (first == Int(it.tallest) and second == Int(it.shortest))
}

// The greatest distance that the form takes, which is just short of the relay.
pub fn Draft.farthest(self, roof: Roof) -> Int { roof.distance_to(@toward) - 1 }

// The distance, unless it's refused.
pub fn Draft.on_line(self, roof: Roof, distance: Int?) -> Int? {
  meters = try distance
  if 1 <= meters <= @farthest(roof) { meters } else { none }
}

// The shortest and the tallest estimate, unless either figure is refused.
pub fn in_order(first: Int?, second: Int?) -> (Height, Height)? {
  (a, b) = (try Height.of(try first), try Height.of(try second))
  (min(a, b), max(a, b))
}

// The survey as it would be if the draft were saved. One that's refused changes nothing.
pub fn with_draft(take survey: Survey, draft: Draft) -> Survey {
  claim result.roof == old survey.roof and result.answered == old survey.answered

  // It counts toward the draft's relay, and only the one that she was changing makes way for it.
  claim if draft.stated is some(new) and new.far_edge() < result.roof.distance_to(draft.toward) {
    every it: Sighting {
      result.sightings.has(it)
        == (it == Sighting { toward: draft.toward, obstacle: new }
          or ((old survey.sightings).has(it) and not is_replaced(it, draft)))
    }
  } else {
    result.sightings == old survey.sightings
  }

  obstacle = draft.stated else return survey
  if obstacle.far_edge() > draft.farthest(survey.roof) { return survey }
  if draft.replaces is some(saved) {
    survey.remove(Sighting { toward: draft.toward, obstacle: saved })
  }

  survey.add(Sighting { toward: draft.toward, obstacle })
  survey
}

spec fn is_replaced(it: Sighting, draft: Draft) -> Bool {
  it.toward == draft.toward and draft.replaces == it.obstacle
}

// Once she has saved, no mast is put forward for that relay that's too short for either height that
// she typed, whichever field it stood in.
pub proof fn no_typed_height_is_lost(
  survey: Survey,
  draft: Draft,
  outages: Outages,
  distance: Int,
  first: Int,
  second: Int,
) {
  claim if draft.read(survey.roof, distance, first, second) is some(stated)
      and with_draft(survey, Draft { ..draft, stated }) returns saved
      and advise(saved, outages) returns advice {
    every it in advice.prospects {
      if it.relay == draft.toward and it.status is :open(_) | :works {
        passes_over(it.line, it.sections, distance, max(first, second))
      }
    }
  }
}
