// From the figures in the form to the obstacle in the survey.
import ./advice { advise }
import ./mast { passes_over }
import ./network { Outages, Relay }
import ./obstacle { Height, Kind, Obstacle }
import ./plan { Spot }
import ./survey { Answer, Survey }

// What an open form is about: one kind of obstacle, on the line from her roof's spot to a relay.
// `replaces` is the saved one that she's changing, if any.
pub data Draft { from: Spot, toward: Relay, kind: Kind, replaces: Obstacle? = none }

// What the form's four figures come to. If several are refused, it's the first in the form.
pub type Reading = accepted(Obstacle) | bad_distance | bad_other_edge | bad_heights

// A figure is none if it's missing or no whole number. For a point, the two edges are the same.
pub fn Draft.read(self, distance: Int?, other_edge: Int?, first: Int?, second: Int?) -> Reading {
  spec length = @from.distance_to(@toward.spot())
  spec has_distance = is_within(distance, 1, length - 1)
  spec has_edges = has_distance and is_within(other_edge, 1, length - 1)
  spec has_heights = is_within(first, 1, 200) and is_within(second, 1, 200)
  claim match result {
    :bad_distance => not has_distance
    :bad_other_edge => has_distance and not has_edges
    :bad_heights => has_edges and not has_heights
    :accepted(_) => has_edges and has_heights
  }

  claim if result is :accepted(it) {
    it.kind == @kind
      and are_in_either_order(distance, other_edge, it.distance, it.far_edge())
      and are_in_either_order(first, second, it.shortest, it.tallest)
  }

  one = @edge_at(distance) else return :bad_distance
  other = @edge_at(other_edge) else return :bad_other_edge
  (shortest, tallest) = in_order(first, second) else return :bad_heights
  :accepted(Obstacle {
    kind: @kind,
    distance: min(one, other),
    depth: (one - other).abs(),
    shortest,
    tallest,
  })
}

spec fn is_within(figure: Int?, low: Int, high: Int) -> Bool {
  figure is some(it) and low <= it <= high
}

spec fn are_in_either_order(first: Int?, second: Int?, low: Int, high: Int) -> Bool {
  (first == low and second == high) or (first == high and second == low)
}

// The greatest distance that the form takes, which is just short of the relay.
pub fn Draft.farthest(self) -> Int { @from.distance_to(@toward.spot()) - 1 }

fn Draft.edge_at(self, figure: Int?) -> Int? {
  meters = try figure
  if 1 <= meters <= @farthest() { meters } else { none }
}

// The shortest and the tallest estimate, unless either figure is refused.
pub fn in_order(first: Int?, second: Int?) -> (Height, Height)? {
  (a, b) = (try Height.of(try first), try Height.of(try second))
  (min(a, b), max(a, b))
}

pub type Thumb = low | high

// The two height fields once a thumb has been slid to `meters`. While either figure is refused, the
// thumbs stand for nothing.
pub fn with_thumb(first: Int?, second: Int?, thumb: Thumb, meters: Int) -> (Int?, Int?) {
  claim result.0 == first or result.1 == second
  claim if first is some(a) and second is some(b) and 1 <= a <= 200 and 1 <= b <= 200 {
    are_in_either_order(
      result.0,
      result.1,
      meters,
      if thumb == :low { max(a, b) } else { min(a, b) },
    )
  } else {
    result == (first, second)
  }

  (shortest, _) = in_order(first, second) else return (first, second)
  first_thumb = if first == shortest { Thumb.low } else { Thumb.high }
  if thumb == first_thumb { (meters, second) } else { (first, meters) }
}

// The survey once the form is saved. `stated` is none if a figure is refused, which changes
// nothing.
pub fn with_draft(take survey: Survey, draft: Draft, stated: Obstacle?) -> Survey {
  claim result.roof == old survey.roof and result.finished == old survey.finished

  // It counts toward the draft's relay, and only the one that she was changing makes way for it.
  claim if stated is some(new) and new.far_edge() < result.roof.distance_to(draft.toward) {
    every it: Answer {
      result.answers.has(it)
        == (it == Answer { toward: draft.toward, obstacle: new }
          or ((old survey.answers).has(it) and not is_replaced(it, draft)))
    }
  } else {
    result.answers == old survey.answers
  }

  obstacle = stated else return survey
  if obstacle.far_edge() >= survey.roof.distance_to(draft.toward) { return survey }
  if draft.replaces is some(saved) {
    survey.remove(Answer { toward: draft.toward, obstacle: saved })
  }

  survey.add(Answer { toward: draft.toward, obstacle })
  survey
}

spec fn is_replaced(it: Answer, draft: Draft) -> Bool {
  it.toward == draft.toward and draft.replaces == it.obstacle
}

// Once she has saved, no mast is put forward for that relay that's too short for either height that
// she typed, at any meter between the edges that she typed, whichever field each stood in.
pub proof fn no_typed_height_is_lost(
  survey: Survey,
  draft: Draft,
  outages: Outages,
  edge: Int,
  other_edge: Int,
  first: Int,
  second: Int,
) {
  require draft.from == survey.roof.spot
  claim if draft.read(edge, other_edge, first, second) is :accepted(stated)
      and with_draft(survey, draft, stated) returns saved
      and advise(saved, outages) returns advice {
    every it in advice.prospects {
      if it.relay == draft.toward and it.status is :open(_) | :works {
        every meter in min(edge, other_edge)..=max(edge, other_edge) {
          passes_over(it.line, it.sections, meter, max(first, second))
        }
      }
    }
  }
}
