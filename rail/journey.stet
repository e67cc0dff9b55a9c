// Divides a business trip into rides, each of which would need its own ticket.

import time { Date }
import ./network { Hop, Leg, Network }
import ./problem { Problem }

// A one-way business trip. The way back is another trip.
pub data Trip { employee: Text, date: Date, route: List<Leg> }

// An unbroken part of a trip with one operator, on any number of its lines.
pub data Ride { operator: Text, hops: List<Hop> }

// A trip whose route has been traced.
pub data Journey { date: Date, rides: List<Ride> }

pub fn Journey.of(trip: Trip, network: Network) -> Journey fails Problem {
  claim if succeeds { result.date == trip.date }

  hops = network.trace(trip.route)

  // Priced as one long ride, a trip there and back would be paid less than its two tickets cost.
  var visited = Set.of([trip.route[0].from[..]])
  for hop in hops {
    station = network.end_of(hop)
    if visited.has(station) { fail :trip_returns_to(station) }
    visited.add(station)
  }

  runs = hops.chunks_by(hop => network.operator_of(hop))
  rides = runs.map(run => Ride { operator: network.operator_of(run[0]), hops: run })
  Journey { date: trip.date, rides }
}

pub fn length_of(hops: [Hop]) -> Int { hops.sum(hop => hop.meters) }
