// What the villager says stands between her roof and a relay.
import json { Json }

// The page asks about them in this order.
pub table Kind | label: Str | one: Str     | plural: Str {
  trees        | "Trees"    | "trees"      | "trees"
  ridge        | "Ridge"    | "a ridge"    | "ridges"
  building     | "Building" | "a building" | "buildings"
}

// No tree, crag or tower in a valley like this comes near it.
pub const max_height = 200

pub type Height = Int where 1 <= it <= max_height, "Give a height from 1 to 200 meters."

// All in meters. Nobody knows just how tall a far-off pine is, so the height is a pair of
// estimates, both measured from the ground that it stands on.
pub data Obstacle is Json { kind: Kind, distance: Int, shortest: Height, tallest: Height }
  where distance >= 1 and shortest <= tallest
