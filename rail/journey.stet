// Divides a business trip into rides, each of which would need its own ticket.

import time { Date }
import ./network { Hop, Leg, Network, total_meters }
import ./problem { Problem }

// A business trip. It may come back to a station, but only on another ride.
pub data Trip { employee: Text, date: Date, route: List<Leg> }

// An unbroken part of a trip with one operator, on any number of its lines.
pub data Ride { operator: Text, hops: List<Hop> }

// A trip whose route has been traced.
pub data Journey { date: Date, rides: List<Ride> }

// The ride has at least one hop, and all of them are on its operator's track.
pub spec fn Ride.is_on(self, network: Network) -> Bool {
  @hops.size > 0 and every hop in @hops {
    network.has_hop(hop) and network.operator_of(hop) == @operator
  }
}

// The rides hold each of the hops once, in order, and under its own operator. A ride only ends
// where the operator changes, since splitting one would pay a second minimum fare.
spec fn are_rides_over(rides: [Ride], hops: [Hop], network: Network) -> Bool {
  rides.flat_map(ride => ride.hops) == hops
    and (every ride in rides { ride.is_on(network) })
    and every at in 1..rides.size { rides[at - 1].operator != rides[at].operator }
}

// The route can be traveled, and no unbroken part of it with one operator comes back to a station.
pub spec fn has_one_way_rides(route: [Leg], network: Network) -> Bool {
  network.trace(route) returns hops
    and every run in hops.chunks_by(hop => network.operator_of(hop)) { never_returns(run, network) }
}

// The hops reach no station twice, counting the one where they start.
pub spec fn never_returns(hops: [Hop], network: Network) -> Bool {
  (every hop in hops { network.has_hop(hop) }) and every later, hop in hops {
    network.end_of(hop) != network.start_of(hops[0])
      and every earlier in 0..later { network.end_of(hops[earlier]) != network.end_of(hop) }
  }
}

pub fn Journey.of(trip: Trip, network: Network) -> Journey fails Problem {
  claim succeeds == has_one_way_rides(trip.route, network)
  claim never fails :empty_name(_)
  claim if succeeds { result.date == trip.date }
  claim if succeeds {
    result.first_station(network) == trip.route[0].from
      and result.last_station(network) == trip.route[trip.route.size - 1].to
  }

  claim if succeeds {
    result.rides.sum(ride => total_meters(ride.hops)) == network.route_meters(trip.route)
  }

  claim if succeeds {
    are_rides_over(result.rides, network.trace(trip.route), network)
  }

  claim if succeeds {
    every ride in result.rides {
      every hop in ride.hops { network.is_on_route(hop.section, trip.route) }
    }
  }

  claim if succeeds {
    every ride in result.rides { never_returns(ride.hops, network) }
  }

  rides = rides_over(network.trace(trip.route), network)
  proof rides_keep_their_ends(rides, network.trace(trip.route), network)
  for ride in rides { check_one_way(ride.hops, network) }
  Journey { date: trip.date, rides }
}

pub fn Journey.first_station(self, network: Network) -> Str { network.start_of(@rides[0].hops[0]) }

pub fn Journey.last_station(self, network: Network) -> Str {
  hops = @rides[@rides.size - 1].hops
  network.end_of(hops[hops.size - 1])
}

pub fn is_one_way(hops: [Hop], network: Network) -> Bool {
  proved require hops.size > 0 and every hop in hops { network.has_hop(hop) }
  claim result == never_returns(hops, network)

  check_one_way(hops, network) catch _ { return false }
  true
}

proof fn rides_keep_their_ends(rides: [Ride], hops: [Hop], network: Network) {
  require are_rides_over(rides, hops, network), hops.size > 0
  claim rides.first() is some(first) and first.hops.first() == hops.first()
  claim rides.last() is some(last) and last.hops.last() == hops.last()

  flat_map_join(rides[..1], rides[1..], ride => ride.hops)
}

// Priced as one long ride, a trip there and back would be paid less than its two tickets cost.
fn check_one_way(hops: [Hop], network: Network) fails Problem {
  proved require hops.size > 0 and every hop in hops { network.has_hop(hop) }
  claim succeeds == never_returns(hops, network)
  claim if fails { fails :trip_returns_to(_) }

  start = network.start_of(hops[0])
  var visited = Set.of([start])
  for at, hop in hops {
    invariant never_returns(hops[..at], network)
    invariant every name: Text {
      visited.has(name)
        == (name == start or any earlier in 0..at { network.end_of(hops[earlier]) == name })
    }

    station = network.end_of(hop)
    if visited.has(station) { fail :trip_returns_to(station) }
    visited.add(station)
  }
}

fn rides_over(hops: [Hop], network: Network) -> List<Ride> {
  proved require every hop in hops { network.has_hop(hop) }
  claim are_rides_over(result, hops, network)
  claim result.map(ride => ride.hops) == hops.chunks_by(hop => network.operator_of(hop))
  claim result.sum(ride => total_meters(ride.hops)) == total_meters(hops)
  claim every ride in result {
    every hop in ride.hops { hops.has(hop) }
  }

  runs = hops.chunks_by(hop => network.operator_of(hop))
  rides = runs.map(run => Ride { operator: network.operator_of(run[0]), hops: run })
  prove runs.flat_map(run => run) == hops
  proof flat_map_same(rides, ride => ride.hops, runs, run => run)
  proof sum_by_pieces(hops, runs, hop => hop.meters)
  proof neighboring_runs_differ(hops, network)
  rides
}

proof fn neighboring_runs_differ(hops: [Hop], network: Network) {
  require every hop in hops { network.has_hop(hop) }
  decreases hops.size

  spec runs = hops.chunks_by(hop => network.operator_of(hop))
  claim every at in 1..runs.size {
    network.operator_of(runs[at - 1][0]) != network.operator_of(runs[at][0])
  }

  if runs.size > 0 { neighboring_runs_differ(hops[runs[0].size..], network) }
}

pub fn length_of(hops: [Hop]) -> Int {
  claim result == total_meters(hops)

  hops.sum(hop => hop.meters)
}
