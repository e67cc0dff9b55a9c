// Shows that a route can be read back from its hops, so a search over hops misses no route.

part of network

pub proof fn a_route_is_read_back(route: [Leg], hops: [Hop], network: Network) {
  require network.hops_of(route) is some(traced) and traced == hops
  require every leg in route { leg.direction is not none }
  require every at in 1..route.size { route[at - 1].line != route[at].line }
  claim network.legs_along(hops) == route

  legs_are_read_back(route, hops, network)
}

pub proof fn a_route_keeps_to_its_lines(route: [Leg], hops: [Hop], network: Network) {
  require network.hops_of(route) is some(traced) and traced == hops
  claim every hop in hops {
    any leg in route { leg.line == network.line_of(hop) }
  }

  prove every hop in hops { has_section(hops, hop.section) }
}

proof fn legs_are_read_back(route: [Leg], hops: [Hop], network: Network) {
  require network.follows(hops, route)
  require every leg in route { leg.direction is not none }
  require every at in 1..route.size { route[at - 1].line != route[at].line }
  decreases route.size
  claim network.legs_along(hops) == route

  leg = route.last() else return
  before = route[..route.size - 1]
  prove every split in 0..hops.size {
    if network.follows(hops[..split], before) and network.follows_leg(hops[split..], leg) {
      network.legs_along(hops) == route
    }
  } by {
    legs_are_read_back(before, hops[..split], network)
    prove every hop in hops[split..] { has_section(hops[split..], hop.section) }
    prove every hop in hops[split..] { network.has_hop(hop) and network.line_of(hop) == leg.line }
    a_leg_is_read_back(hops, split, hops.size, network)
  }
}

proof fn a_leg_is_read_back(hops: [Hop], start: Int, end: Int, network: Network) {
  require 0 <= start < end <= hops.size
  require every at in start..end { network.has_hop(hops[at]) }
  require every at in start..end { network.line_of(hops[at]) == network.line_of(hops[start]) }

  spec before = network.legs_along(hops[..start])

  require before.size == 0 or before[before.size - 1].line != network.line_of(hops[start])
  decreases end

  claim network.legs_along(hops[..end])
    == before + [
      Leg {
        line: network.line_of(hops[start]),
        from: network.start_of(hops[start]),
        to: network.end_of(hops[end - 1]),
        direction: hops[start].direction,
      },
    ]

  if start + 1 < end { a_leg_is_read_back(hops, start, end - 1, network) }
}

// The legs before a change of line stay as they are, however the hops go on.
pub proof fn earlier_legs_stay(hops: [Hop], change: Int, end: Int, network: Network) {
  require 0 < change < end <= hops.size, every hop in hops { network.has_hop(hop) }
  require network.line_of(hops[change - 1]) != network.line_of(hops[change])
  decreases end

  spec earlier = network.legs_along(hops[..change])
  spec all = network.legs_along(hops[..end])
  claim earlier.size < all.size and earlier.is_prefix_of(all)

  if change + 1 < end { earlier_legs_stay(hops, change, end - 1, network) }
}

// Only one of a line's sections starts at a station, and only one ends there.
pub proof fn a_line_does_not_fork(hop: Hop, other: Hop, network: Network) {
  require network.has_hop(hop),
    network.has_hop(other),
    network.line_of(hop) == network.line_of(other)
  claim if hop.direction == other.direction {
    if network.start_of(hop) == network.start_of(other) { hop == other }
  } else if network.end_of(hop) == network.start_of(other) {
    network.start_of(hop) == network.end_of(other)
  }

  (first, second) = (network.sections[hop.section], network.sections[other.section])
  if network.layouts.get(first.line) is some(layout) {
    prove if first.from == second.from { first.position == second.position }
  }
}
