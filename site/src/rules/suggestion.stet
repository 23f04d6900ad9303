// Something that may be on a line, and that she hasn't mentioned. It never counts until she saves
// it.
import ./landmarks { Landmark }
import ./mast { Line }
import ./network { Relay }
import ./obstacle { Obstacle }

// A landmark has the plan's heights, or the taller ones that she corrected it to on another line.
pub type Source = plan(Landmark) | corrected(Landmark) | stated_toward(Relay)

// `obstacle` has its edges and heights. Its place is the meters in which something of its kind may
// be the same thing. That's from edge to edge for a landmark, and wider for one of her answers.
pub data Suggestion { source: Source, place_start: Int, place_end: Int, obstacle: Obstacle }
  where place_start <= obstacle.distance and obstacle.distance + obstacle.depth <= place_end

// One meter in the right place is enough.
pub spec fn is_in_place(it: Obstacle, suggestion: Suggestion) -> Bool {
  any meter in it.distance..=it.far_edge() {
    suggestion.place_start <= meter <= suggestion.place_end
  }
}

pub fn Suggestion.shares_edges(self, other: Suggestion) -> Bool {
  @obstacle.coincides_with(other.obstacle)
}

fn Suggestion.meets(self, other: Obstacle) -> Bool {
  claim result == (other.kind == @obstacle.kind and is_in_place(other, self))

  other.kind == @obstacle.kind and other.distance <= @place_end and @place_start <= other.far_edge()
}

// With the suggestion's own edges she's correcting it. Otherwise she may mean some other, lower
// thing.
pub fn Suggestion.is_settled_by(self, stated: Obstacle, line: Line) -> Bool {
  stated.coincides_with(@obstacle) or (@meets(stated) and line.needs_as_many(stated, @obstacle))
}

pub fn Suggestion.says_as_much(self, other: Obstacle, line: Line) -> Bool {
  @meets(other) and @obstacle.tallest >= other.tallest and line.needs_as_many(@obstacle, other)
}
