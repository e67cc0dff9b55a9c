// Works out what the company pays for a journey.

import time { Date }
import ./coverage { Coverage, Span, covered_hops, is_covered, uncovered_spans }
import ./fares { Fares }
import ./journey { Journey, Ride, length_of }
import ./network { Hop, total_meters }
import ./problem { Problem }
import ./scale { Band, Scale, fare_at }

pub data SpanPrice { span: Span, fare: u32 }
pub data RidePrice { ordinary_fare: u32, uncovered: List<SpanPrice>, amount: u32 }
pub data Price { ordinary_fare: Int, rides: List<RidePrice>, amount: Int }

// Returns what the ride costs without a pass, if its operator has a fare for it.
pub fn ordinary_fare(ride: Ride, date: Date, fares: Fares) -> u32? {
  fares.scale_on(ride.operator, date).fare(length_of(ride.hops))
}

pub spec fn has_fares(journey: Journey, fares: Fares) -> Bool {
  every ride in journey.rides { ordinary_fare(ride, journey.date, fares) is not none }
}

pub fn check_fares(journey: Journey, fares: Fares) fails Problem {
  claim succeeds == has_fares(journey, fares)

  for ride in journey.rides {
    if ordinary_fare(ride, journey.date, fares) is none {
      fail :no_fare(ride.operator, journey.date, length_of(ride.hops))
    }
  }
}

// The amount of a journey's price. It names each ride's scale, so that a proof can see that no
// other table matters.
pub spec fn amount_for(journey: Journey, passes: [Coverage], fares: Fares) -> Int {
  journey.rides.sum(ride => {
    scale = fares.scale_on(ride.operator, journey.date)
    price_by_scale(ride, journey.date, passes, scale).amount
  })
}

// Call `check_fares` first.
pub fn price(journey: Journey, passes: [Coverage], fares: Fares) -> Price {
  claim 0 <= result.amount <= result.ordinary_fare
  claim result.amount == amount_for(journey, passes, fares)
  claim if is_fully_covered(journey, passes) { result.amount == 0 }
  claim if is_fully_uncovered(journey, passes) { result.amount == result.ordinary_fare }
  claim result.rides == journey.rides.map(ride => price_ride(ride, journey.date, passes, fares))
  claim every at, ride in journey.rides {
    result.rides[at].is_for(ride, journey.date, passes, fares)
  }

  claim every ride in result.rides { ride.is_paid_its_due() }

  // A ride that's covered all the way, or not at all, isn't rounded, whatever covers the others.
  claim every at, ride in journey.rides {
    covered = ride.hops.count(hop => is_covered(hop.section, journey.date, passes))
    if covered == ride.hops.size {
      result.rides[at].amount == 0
    } else if covered == 0 {
      result.rides[at].amount == result.rides[at].ordinary_fare
    }
  }

  claim result.amount == result.rides.sum(ride => ride.amount)
  claim result.ordinary_fare == result.rides.sum(ride => ride.ordinary_fare)

  rides = journey.rides.map(ride => price_ride(ride, journey.date, passes, fares))
  Price {
    ordinary_fare: rides.sum(ride => ride.ordinary_fare),
    rides,
    amount: rides.sum(ride => ride.amount),
  }
}

pub spec fn is_fully_covered(journey: Journey, passes: [Coverage]) -> Bool {
  every ride in journey.rides {
    every hop in ride.hops { is_covered(hop.section, journey.date, passes) }
  }
}

pub spec fn is_fully_uncovered(journey: Journey, passes: [Coverage]) -> Bool {
  every ride in journey.rides {
    ride.hops.size > 0
      and every hop in ride.hops { not is_covered(hop.section, journey.date, passes) }
  }
}

// What a ride's price has to be, in terms that a proof can use without running `price_ride`.
pub spec fn RidePrice.is_for(
  self,
  ride: Ride,
  date: Date,
  passes: [Coverage],
  fares: Fares,
) -> Bool {
  opaque
  bands = fares.scale_on(ride.operator, date).bands
  fare_at(bands, total_meters(ride.hops)) == @ordinary_fare
    and @is_paid_its_due()
    and are_stretches(@uncovered, ride.hops, bands, date, passes)
}

// The parts are the hops' uncovered stretches, in order and with their fares.
pub spec fn are_stretches(
  parts: [SpanPrice],
  hops: [Hop],
  bands: [Band],
  date: Date,
  passes: [Coverage],
) -> Bool {
  (every part in parts {
    part.span.start < part.span.end <= hops.size
      and fare_at(bands, total_meters(hops[part.span.start..part.span.end])) == part.fare
  })
    and (every later, part in parts {
      every earlier in 0..later { parts[earlier].span.end < part.span.start }
    })
    and every at, hop in hops {
      is_covered(hop.section, date, passes)
        != any part in parts { part.span.start <= at < part.span.end }
    }
}

pub spec fn RidePrice.is_paid_its_due(self) -> Bool {
  @amount == amount_due(@uncovered.sum(part => part.fare), @ordinary_fare)
}

// The stretches' fares, rounded up to ¥10, or the ordinary fare if that's less.
pub spec fn amount_due(stretches: Int, whole_fare: Int) -> Int {
  min((stretches + 9) / 10 * 10, whole_fare)
}

fn price_ride(ride: Ride, date: Date, passes: [Coverage], fares: Fares) -> RidePrice {
  claim result.is_for(ride, date, passes, fares)

  price_by_scale(ride, date, passes, fares.scale_on(ride.operator, date))
}

fn price_by_scale(ride: Ride, date: Date, passes: [Coverage], scale: Scale) -> RidePrice {
  claim result.ordinary_fare == scale.fare(length_of(ride.hops))
  claim are_stretches(result.uncovered, ride.hops, scale.bands, date, passes)
  claim result.uncovered.map(part => part.span)
    == uncovered_spans(ride.hops.map(hop => is_covered(hop.section, date, passes)))
  claim every part in result.uncovered {
    hops = ride.hops[part.span.start..part.span.end]
    part.fare == scale.fare(length_of(hops))
  }

  claim result.is_paid_its_due()
  claim if ride.hops.all(hop => is_covered(hop.section, date, passes)) { result.amount == 0 }
  claim if ride.hops.size > 0 and not ride.hops.any(hop => is_covered(hop.section, date, passes)) {
    result.amount == result.ordinary_fare
  }

  whole_fare = fare_of(ride.hops, scale)
  spans = uncovered_spans(covered_hops(ride.hops, date, passes))
  uncovered =
    spans.map(span => SpanPrice { span, fare: fare_of(ride.hops[span.start..span.end], scale) })

  // These two steps keep the proofs about full cover and no cover from needing a long search.
  prove if ride.hops.all(hop => is_covered(hop.section, date, passes)) { spans.is_empty() }
  prove if ride.hops.size > 0 and not ride.hops.any(hop => is_covered(hop.section, date, passes)) {
    spans.size > 0
      and spans[0].start == 0
      and spans[0].end == ride.hops.size
      and uncovered[0].fare == whole_fare
  }

  amount = ride_amount(uncovered.sum(part => part.fare), whole_fare)
  RidePrice { ordinary_fare: whole_fare, uncovered, amount }
}

// The machine by the gate, where an employee settles a ride beyond a pass, rounds up to this.
pub const settlement_step_yen = 10

pub fn rounded_up(yen: Int) -> Int { yen.round_up(settlement_step_yen) }

// Returns what a ride is paid, given the total of its uncovered stretches' fares.
//
// Rounding, or a minimum fare for each stretch, can come to more than a through ticket, so that's
// the limit. It also keeps a ride with no cover to the yen, since its one stretch has the whole
// fare.
pub fn ride_amount(stretches: Int, whole_fare: u32) -> u32 {
  claim if stretches >= 0 { result == amount_due(stretches, whole_fare) }

  u32(min(rounded_up(stretches), whole_fare))
}

fn fare_of(hops: [Hop], scale: Scale) -> u32 {
  scale.fare(length_of(hops)) else panic("a ride that has a fare has one for each of its parts")
}
