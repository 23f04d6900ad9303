// The villager's roof, and the line from it to a relay.
import json { Json }
import ./mast { Altitude, Line }
import ./network { Relay }
import ./plan { Course, Spot }
import ./terrain

// In meters. Anything nearer to a relay than this is on the relay's own site.
pub const site_radius = 25

// In meters. The network's dishes don't hold a good link over more.
pub const radio_range = 2000

// Centimeters from the ground to where the mast would stand.
pub type RoofHeight = Int where 200 <= it <= 2500

pub fn is_free(spot: Spot) -> Bool {
  Relay.all.all(relay => spot.distance_to(relay.spot()) >= site_radius)
}

pub data Roof is Json { spot: Spot, height: RoofHeight } where is_free(spot)

pub fn Roof.distance_to(self, relay: Relay) -> Int {
  claim result == @spot.distance_to(Spot { x: relay.x, y: relay.y })

  @spot.distance_to(relay.spot())
}

pub fn Roof.line_to(self, relay: Relay) -> Line {
  claim result.length() == @distance_to(relay)
  claim result.roof == result.ground[0] + @height
  claim result.relay == result.ground[result.ground.size - 1] + 100 * relay.height
  claim every meter, altitude in result.ground {
    altitude == ground_at(Course(@spot, relay.spot()).point_at(meter))
  }

  ground = ground_along(Course(@spot, relay.spot()))
  Line { roof: ground[0] + @height, relay: ground[ground.size - 1] + relay.height * 100, ground }
}

// The ground's altitude in centimeters, at every meter from one end to the other.
fn ground_along(course: Course) -> List<Int> {
  List.filled_by(course.length + 1, meter => ground_at(course.point_at(meter)))
}

fn ground_at(point: (F64, F64)) -> Int {
  (x, y) = point
  (terrain.altitude(x, y) * 100.0).round().to_int() else panic("the ground has an altitude")
}
