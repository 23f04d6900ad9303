// The neighbors' relays, the links between them, and which of them can reach the gateway.
import json { Json }
import ./plan { Spot }

// `height` is the meters from the ground to the relay's antenna.
pub table Relay | label: Str   | site: Str           | x: Int | y: Int | height: Int {
  town_hall     | "Ajuntament" | "the town hall"     | 1380   | 960    | 20
  school        | "Escola"     | "the school"        | 640    | 1130   | 12
  winery        | "Celler"     | "the winery"        | 330    | 560    | 12
  hermitage     | "Ermita"     | "the hermitage"     | 1130   | 300    | 10
  water_tower   | "Dipòsit"    | "the water tower"   | 2020   | 1230   | 18
  mill          | "Molí"       | "the old mill"      | 2480   | 840    | 15
  farm          | "Mas Roig"   | "the red farmhouse" | 2720   | 420    | 10
  castle        | "Castell"    | "the castle"        | 2050   | 260    | 14
}

// The fiber from the outside world comes in here.
pub const gateway = Relay.town_hall

pub fn Relay.spot(self) -> Spot { Spot { x: @x, y: @y } }

// A link carries traffic both ways.
pub table Link          | one: Relay   | other: Relay {
  town_hall_school      | :town_hall   | :school
  town_hall_hermitage   | :town_hall   | :hermitage
  town_hall_water_tower | :town_hall   | :water_tower
  school_winery         | :school      | :winery
  winery_hermitage      | :winery      | :hermitage
  hermitage_castle      | :hermitage   | :castle
  water_tower_mill      | :water_tower | :mill
  mill_farm             | :mill        | :farm
  farm_castle           | :farm        | :castle
}

// The relays that are switched off, and the links that are broken.
pub data Outages is Json { relays: List<Relay> = [], links: List<Link> = [] }

pub fn Outages.set_power(edit self, relay: Relay, is_on: Bool) {
  claim every it: Relay {
    @relays.has(it) == if it == relay { not is_on } else { (old @relays).has(it) }
  }

  claim @links == old @links

  @relays.retain(it => it != relay)
  if not is_on { @relays.push(relay) }
}

pub fn Outages.set_link(edit self, link: Link, is_working: Bool) {
  claim every it: Link {
    @links.has(it) == if it == link { not is_working } else { (old @links).has(it) }
  }

  claim @relays == old @relays

  @links.retain(it => it != link)
  if not is_working { @links.push(link) }
}

// A working path starts at the relay and ends at the gateway. Every relay on it is switched on, and
// each is joined to the next by a link that isn't broken.
pub spec fn is_working_path(path: [Relay], from: Relay, outages: Outages) -> Bool {
  path.size >= 1
    and path[0] == from
    and path[path.size - 1] == :town_hall
    and every relay in path { not outages.relays.has(relay) }
    and every i in 1..path.size { are_linked(path[i - 1], path[i], outages) }
}

pub spec fn are_linked(a: Relay, b: Relay, outages: Outages) -> Bool {
  any link: Link {
    not outages.links.has(link)
      and ((link.one == a and link.other == b) or (link.one == b and link.other == a))
  }
}

// A working path from the relay to the gateway, if there's any.
pub fn path_to_gateway(relay: Relay, outages: Outages) -> List<Relay>? {
  claim if result is some(path) { is_working_path(path, relay, outages) }
  claim if result is none {
    every path: List<Relay> { not is_working_path(path, relay, outages) }
  }

  paths = working_paths(outages)
  found = paths.get(relay) else {
    prove every path: List<Relay> { not is_working_path(path, relay, outages) } by {
      if is_working_path(path, relay, outages) { none_is_missed(paths, outages, path, 0) }
    }

    return none
  }

  found
}

// Spreads out from the gateway one hop at a time, so each relay gets a path with the fewest hops.
fn working_paths(outages: Outages) -> Map<Relay, List<Relay>> {
  claim every relay, path in result { is_working_path(path, relay, outages) }
  claim has_spread_fully(result, outages)

  var paths = Map<Relay, List<Relay>>()
  if outages.relays.has(gateway) { return paths }
  paths[gateway] = [gateway]
  while next_hop(paths, outages) is some((relay, through)) {
    invariant paths.has(gateway)

    // Putting a working hop in front of a working path gives another.
    invariant every start, path in paths { is_working_path(path, start, outages) }

    onward = paths.get(through) else panic("a hop leads to a relay that has a path")
    paths[relay] = [relay] + onward
  }

  paths
}

// A relay that has no path yet, and the earliest one with a path that it can reach.
fn next_hop(paths: Map<Relay, List<Relay>>, outages: Outages) -> (Relay, Relay)? {
  claim if result is some((relay, through)) {
    paths.has(through) and not outages.relays.has(relay) and are_linked(relay, through, outages)
  }

  claim if result is none {
    every a: Relay, b: Relay {
      if can_extend(paths, outages, a, b) { paths.has(a) }
    }
  }

  for through, _ in paths {
    if newcomer(through, paths, outages) is some(relay) { return (relay, through) }
  }

  none
}

fn newcomer(through: Relay, paths: Map<Relay, List<Relay>>, outages: Outages) -> Relay? {
  claim if result is none {
    every a: Relay {
      paths.has(a) or outages.relays.has(a) or not are_linked(a, through, outages)
    }
  }

  Relay.all.first_where(relay => {
    not paths.has(relay) and not outages.relays.has(relay) and has_link(relay, through, outages)
  })
}

fn has_link(a: Relay, b: Relay, outages: Outages) -> Bool {
  claim result == are_linked(a, b, outages)

  Link.all.any(link => link.joins(a, b) and not outages.links.has(link))
}

pub fn Link.joins(self, a: Relay, b: Relay) -> Bool {
  (@one, @other) == (a, b) or (@one, @other) == (b, a)
}

spec fn can_extend(paths: Map<Relay, List<Relay>>, outages: Outages, a: Relay, b: Relay) -> Bool {
  paths.has(b) and not outages.relays.has(a) and are_linked(a, b, outages)
}

spec fn has_spread_fully(paths: Map<Relay, List<Relay>>, outages: Outages) -> Bool {
  (outages.relays.has(gateway) or paths.has(gateway)) and every a: Relay, b: Relay {
    if can_extend(paths, outages, a, b) { paths.has(a) }
  }
}

// Once nothing more can be added, every relay on a working path has been found.
proof fn none_is_missed(paths: Map<Relay, List<Relay>>, outages: Outages, path: [Relay], at: Int) {
  require has_spread_fully(paths, outages)
  require 0 <= at < path.size and is_working_path(path, path[0], outages)
  claim paths.has(path[at])
  decreases path.size - at

  if at < path.size - 1 { none_is_missed(paths, outages, path, at + 1) }
}
