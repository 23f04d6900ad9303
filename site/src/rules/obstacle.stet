// Something that stands on a line from the roof. An answer has one, and so does a suggestion.
import json { Json }

// The page asks about them in this order.
pub table Kind | label: Str | one: Str     | plural: Str {
  trees        | "Trees"    | "trees"      | "trees"
  ridge        | "Ridge"    | "a ridge"    | "ridges"
  building     | "Building" | "a building" | "buildings"
}

// No tree, crag or tower in a valley like this comes near it.
pub const max_height = 200

pub type Height = Int where 1 <= it <= max_height, "Give a height from 1 to 200 meters."

// All in meters. It stands at every whole meter from `distance` to `depth` beyond that, so a point
// has no depth. Nobody knows just how tall a far-off pine is, so the height is a pair of estimates,
// both measured from the ground at each of its meters.
pub data Obstacle is Json {
  kind: Kind,
  distance: Int,
  depth: Int = 0,
  shortest: Height,
  tallest: Height,
} where distance >= 1 and depth >= 0 and shortest <= tallest

pub fn Obstacle.far_edge(self) -> Int { @distance + @depth }

pub fn Obstacle.middle(self) -> Int { @distance + @depth / 2 }

// Every meter at which it stands, nearest first.
pub fn Obstacle.meters(self) -> List<Int> {
  claim every meter in result { @distance <= meter <= @distance + @depth }
  claim every meter in @distance..=@distance + @depth { result.has(meter) }

  all = List.filled_by(@depth + 1, step => @distance + step)
  prove every meter in @distance..=@distance + @depth { all[meter - @distance] == meter }
  all
}

// Something of the same kind and heights, from the least of these meters to the greatest.
pub fn Obstacle.moved_to(self, meters: [Int]) -> Obstacle? {
  claim (result is none) == meters.is_empty()
  claim if result is some(it) {
    it.is_like(self)
      and meters.has(it.distance)
      and meters.has(it.far_edge())
      and every meter in meters { it.distance <= meter <= it.far_edge() }
  }

  (near, far) = (try meters.min(), try meters.max())
  Obstacle { ..self, distance: near, depth: far - near }
}

// Whether the two are of one kind and have the same two edges, whatever their heights.
pub fn Obstacle.coincides_with(self, other: Obstacle) -> Bool {
  claim result
    == (@kind == other.kind and @distance == other.distance and @far_edge() == other.far_edge())

  @kind == other.kind and @distance == other.distance and @depth == other.depth
}

pub spec fn Obstacle.is_like(self, other: Obstacle) -> Bool {
  @kind == other.kind and @shortest == other.shortest and @tallest == other.tallest
}

pub spec fn Obstacle.takes_in(self, other: Obstacle) -> Bool {
  @is_like(other)
    and @distance <= other.distance
    and other.distance + other.depth <= @distance + @depth
}
