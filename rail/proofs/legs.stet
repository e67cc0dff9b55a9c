// Shows that a route can be read back from its hops, so a search over hops misses no route.

part of network

pub proof fn a_route_is_read_back(route: [Leg], hops: [Hop], network: Network) {
  require network.hops_of(route) is some(traced) and traced == hops
  require every leg in route { leg.direction is not none }
  require every at in 1..route.size { route[at - 1].line != route[at].line }
  claim network.legs_along(hops) == route

  legs_are_read_back(route, hops, network)
}

pub proof fn a_route_keeps_to_its_lines(route: [Leg], hops: [Hop], network: Network) {
  require network.hops_of(route) is some(traced) and traced == hops
  claim every hop in hops {
    any leg in route { leg.line == network.line_of(hop) }
  }

  prove every hop in hops { has_section(hops, hop.section) }
}

proof fn legs_are_read_back(route: [Leg], hops: [Hop], network: Network) {
  require network.follows(hops, route)
  require every leg in route { leg.direction is not none }
  require every at in 1..route.size { route[at - 1].line != route[at].line }
  decreases route.size
  claim network.legs_along(hops) == route

  leg = route.last() else return
  before = route[..route.size - 1]
  prove every split in 0..hops.size {
    if network.follows(hops[..split], before) and network.follows_leg(hops[split..], leg) {
      network.legs_along(hops) == route
    }
  } by {
    legs_are_read_back(before, hops[..split], network)
    prove every hop in hops[split..] { has_section(hops[split..], hop.section) }
    prove every hop in hops[split..] { network.has_hop(hop) and network.line_of(hop) == leg.line }
    a_leg_is_read_back(hops, split, hops.size, network)
  }
}

proof fn a_leg_is_read_back(hops: [Hop], start: Int, end: Int, network: Network) {
  require 0 <= start < end <= hops.size
  require every at in start..end { network.has_hop(hops[at]) }
  require every at in start..end { network.line_of(hops[at]) == network.line_of(hops[start]) }

  spec before = network.legs_along(hops[..start])

  require before.size == 0 or before[before.size - 1].line != network.line_of(hops[start])
  decreases end

  claim network.legs_along(hops[..end])
    == before + [
      Leg {
        line: network.line_of(hops[start]),
        from: network.start_of(hops[start]),
        to: network.end_of(hops[end - 1]),
        direction: hops[start].direction,
      },
    ]

  if start + 1 < end { a_leg_is_read_back(hops, start, end - 1, network) }
}
