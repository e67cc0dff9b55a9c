// Shows how a trip's amount was reached, in the names that an employee knows.

import ./journey { Journey, Ride, length_of }
import ./network { Hop, Network, total_meters }
import ./pricing { Price, RidePrice }

// A stretch of track, and the fare for a ticket from one end of it to the other.
pub data Stretch { from: Text, to: Text, meters: Int, fare: u32 }

// The amount is the sum of the uncovered stretches' fares, rounded up to ¥10, or the whole ride's
// fare if that's less.
pub data RideStatement { operator: Text, whole: Stretch, uncovered: List<Stretch>, amount: u32 }

// The amount to reimburse and the ordinary fare, in yen, are totals over the rides.
pub data Statement { amount: Int, ordinary_fare: Int, rides: List<RideStatement> }

// Rounding takes nothing away, adds at most ¥9, and only stops short of a multiple of ¥10 at the
// ordinary fare.
pub spec fn RideStatement.is_fairly_rounded(self) -> Bool {
  opaque
  unrounded = min(@uncovered.sum(stretch => stretch.fare), @whole.fare)
  unrounded <= @amount <= unrounded + 9
    and @amount <= @whole.fare
    and (@amount % 10 == 0 or @amount == @whole.fare)
}

// The statement has each ride and uncovered stretch, with its own stations, distance and fare.
pub spec fn Statement.shows(self, journey: Journey, price: Price, network: Network) -> Bool {
  @rides.size == journey.rides.size and every at, ride in @rides {
    price.rides.get(at) is some(priced) and ride.shows(journey.rides[at], priced, network)
  }
}

spec fn RideStatement.shows(self, ride: Ride, price: RidePrice, network: Network) -> Bool {
  @operator == ride.operator
    and @amount == price.amount
    and @whole.shows(ride.hops, price.ordinary_fare, network)
    and @uncovered.size == price.uncovered.size
    and every at, part in price.uncovered {
      part.span.start <= part.span.end <= ride.hops.size
        and @uncovered[at].shows(ride.hops[part.span.start..part.span.end], part.fare, network)
    }
}

spec fn Stretch.shows(self, hops: [Hop], fare: u32, network: Network) -> Bool {
  network.has_ends(hops, @from, @to) and @meters == total_meters(hops) and @fare == fare
}

pub fn Statement.of(journey: Journey, price: Price, network: Network) -> Statement {
  claim result.amount == price.amount and result.ordinary_fare == price.ordinary_fare
  claim result.shows(journey, price, network)
  claim if (every ride in price.rides { ride.is_paid_its_due() }) {
    every ride in result.rides { ride.is_fairly_rounded() }
  }

  rides = List.filled_by(
    journey.rides.size,
    at => describe_ride(journey.rides[at], price.rides[at], network),
  )
  Statement { amount: price.amount, ordinary_fare: price.ordinary_fare, rides }
}

fn describe_ride(ride: Ride, price: RidePrice, network: Network) -> RideStatement {
  claim result.shows(ride, price, network)
  claim if price.is_paid_its_due() { result.is_fairly_rounded() }

  whole = describe_stretch(ride.hops, price.ordinary_fare, network)
  uncovered = price.uncovered.map(
    part => describe_stretch(ride.hops[part.span.start..part.span.end], part.fare, network)
  )
  RideStatement { operator: ride.operator, whole, uncovered, amount: price.amount }
}

fn describe_stretch(hops: [Hop], fare: u32, network: Network) -> Stretch {
  claim result.shows(hops, fare, network)

  from = network.start_of(hops[0])
  to = network.end_of(hops[hops.size - 1])
  Stretch { from, to, meters: length_of(hops), fare }
}
