// Something that may be on a line, and that she hasn't mentioned. It never counts until she saves
// it.
import ./landmarks { Landmark }
import ./mast { Line }
import ./network { Relay }
import ./obstacle { Obstacle }

// A landmark has the plan's heights, or the taller ones that she corrected it to on another line.
pub type Source = plan(Landmark) | corrected(Landmark) | seen_toward(Relay)

// Something of its kind is in the same place if any meter of that is from `near` to `far`.
pub data Hint { source: Source, near: Int, far: Int, obstacle: Obstacle }
  where near <= obstacle.distance and obstacle.distance + obstacle.depth <= far

// One meter in the right place is enough.
pub spec fn is_in_place(it: Obstacle, hint: Hint) -> Bool {
  any meter in it.distance..=it.far_edge() { hint.near <= meter <= hint.far }
}

pub fn Hint.shares_edges(self, other: Hint) -> Bool { @obstacle.coincides_with(other.obstacle) }

fn Hint.meets(self, other: Obstacle) -> Bool {
  claim result == (other.kind == @obstacle.kind and is_in_place(other, self))

  other.kind == @obstacle.kind and other.distance <= @far and @near <= other.far_edge()
}

// With the hint's own edges she's correcting it. Otherwise she may mean some other, lower thing.
pub fn Hint.is_answered_by(self, stated: Obstacle, line: Line) -> Bool {
  stated.coincides_with(@obstacle) or (@meets(stated) and line.needs_as_many(stated, @obstacle))
}

pub fn Hint.says_as_much(self, other: Obstacle, line: Line) -> Bool {
  @meets(other) and @obstacle.tallest >= other.tallest and line.needs_as_many(@obstacle, other)
}
