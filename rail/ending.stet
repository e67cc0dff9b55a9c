// The least that the rest of a route can add to its amount, whatever came before it.
//
// An ending is priced backward from the destination, as a tally is priced forward from the start.
// It takes the lowest fare for each distance or any longer one. So a shorter ride never costs more,
// and most endings can be dropped for a better one.

part proofs/ending

import ./coverage { is_covered }
import ./graph { Step }
import ./pricing { amount_due, rounded_up, settlement_step_yen }
import ./scale { Band, Scale, least_yen_for }
import ./tally { Reckoning, Tally, a_hop_joins_the_ride }
import ./tariff { Tariff }

// The way from some station to the destination.
//
// Its first ticket is kept as a distance, since the route may have come some way on that ticket.
// Either that's for the whole of its first ride, or the ride is split around track that's covered,
// and its later stretches have their own tickets.
pub data Ending {
  line: Size? = none,
  operator: Str = "",
  legs: Size = 0,
  meters: Size = 0,
  ticket_meters: Size = 0,
  yen_for_later_stretches: Size? = none,
  yen_for_later_rides: Size = 0,
  yen_by_itself: Size = 0,  // What it would cost as a whole trip.
}

// Returns the endings that start a step earlier: one that rides it on the first ticket, and one
// that rides it on a pass. Each is none if that can't be done.
pub fn Ending.before(self, step: Step, is_free: Bool, tariff: Tariff) -> [Ending?; 2] {
  from self, tariff
  proved require is_free == is_covered(step.hop.section, tariff.date, tariff.passes)
  claim every earlier: Need, later: Need {
    if earlier.leads_to(later, step, tariff) and @meets(later) {
      any way in result { serves(way, earlier) }
    }
  }

  operator = tariff.network.operator_of(step.hop)
  scale = tariff.scale_of(operator)
  var next = if operator == @operator {
    self
  } else {
    Ending { operator, yen_for_later_rides: @yen_by_itself }
  }

  next.line = step.line
  next.legs = @legs + if @line == step.line { 0 } else { 1 }
  next.meters = @meters + step.hop.meters

  // A ride that's split is split at all of its covered track.
  needs_pass = is_free and next.yen_for_later_stretches is not none
  by_ticket = if needs_pass { none } else { next.by_ticket(step.hop.meters, scale) }
  by_pass = if is_free { next.by_pass(scale) } else { none }
  prove every earlier: Need, later: Need {
    if earlier.leads_to(later, step, tariff) and @meets(later) {
      serves(by_ticket, earlier) or serves(by_pass, earlier)
    }
  } by {
    a_hop_joins_the_ride(earlier.so_far, step.hop, later.so_far, tariff)
    if earlier.so_far.ride_for(step.hop, tariff) is some(ride)
        and @least_after(later.so_far) is some(least) {
      prove ride.bands == scale.bands and ride.operator == operator
      prove keeps_to(next, later.so_far, least)
      goal = Amount { yen: least }
      prove keeps_to(by_ticket, ride, goal.yen) or keeps_to(by_pass, ride, goal.yen)

      if by_ticket is some(way) { a_ride_is_shared_or_starts(way, earlier.so_far, ride, least) }
      if by_pass is some(way) { a_ride_is_shared_or_starts(way, earlier.so_far, ride, least) }
    }
  }

  [by_ticket, by_pass]
}

fn Ending.by_ticket(self, meters: u32, scale: Scale) -> Ending? {
  claim if result is some(way) { way.is_repriced(self, scale.bands) }
  claim every ride: Reckoning, later: Reckoning, amount: Amount {
    if ride.bands == scale.bands
        and ride.pays_for(meters, later)
        and keeps_to(self, later, amount.yen) {
      keeps_to(result, ride, amount.yen)
    }
  }

  claim every ride: Reckoning, later: Reckoning, amount: Amount {
    if ride.bands == scale.bands
        and ride.rides_free(meters, later)
        and @keeps_whole_to(later, amount.yen) {
      keeps_to(result, ride, amount.yen)
    }
  }

  ticket_meters = @ticket_meters + meters
  fare = try scale.least_fare(ticket_meters)
  ride = if @yen_for_later_stretches is some(yen) { rounded_up(fare + yen) } else { Int(fare) }
  Ending { ..self, ticket_meters, yen_by_itself: ride + @yen_for_later_rides }
}

fn Ending.by_pass(self, scale: Scale) -> Ending? {
  claim if result is some(way) { way.is_repriced(self, scale.bands) }
  claim every ride: Reckoning, later: Reckoning, meters: u32, amount: Amount {
    if ride.bands == scale.bands
        and ride.rides_free(meters, later)
        and keeps_to(self, later, amount.yen) {
      keeps_to(result, ride, amount.yen) or @keeps_whole_to(later, amount.yen)
    }
  }

  stretches = (@yen_for_later_stretches else 0) + try scale.least_fare(@ticket_meters)
  Ending {
    ..self,
    ticket_meters: 0,
    yen_for_later_stretches: stretches,
    yen_by_itself: rounded_up(stretches) + @yen_for_later_rides,
  }
}

// Returns the least that the whole route can cost, if the tally's path goes on with the same
// operator and this ending. That's none if a ride would have no fare.
pub fn Ending.least_on_same_ride(self, tally: Tally) -> Int? {
  claim if tally.yen_for_earlier_stretches >= 0 { result == @least_with_ride(tally.exact()) }

  shared = try tally.scale.least_fare(tally.stretch_meters + @ticket_meters)
  stretches =
    rounded_up(tally.yen_for_earlier_stretches + shared + (@yen_for_later_stretches else 0))
  whole = try tally.scale.least_fare(tally.ride_meters + @ticket_meters)
  ride = if @yen_for_later_stretches is none { min(stretches, whole) } else { stretches }
  tally.yen_for_earlier_rides + ride + @yen_for_later_rides
}

// Whether this ending gives as good a score as the other, after any path at all.
pub fn Ending.is_as_good_as(self, other: Ending) -> Bool {
  claim every need: Need {
    if result and other.meets(need) { @meets(need) }
  }

  @ticket_meters <= other.ticket_meters
    and (@yen_by_itself, @meters) <= (other.yen_by_itself, other.meters)
    and @legs + (if @line == other.line { 0 } else { 1 }) <= other.legs
    and (@yen_for_later_stretches is none or other.yen_for_later_stretches is not none)
    and @is_ahead_after_first_ticket(other)
    and @operator == other.operator
}

// The first ticket is rounded together with the later stretches, so a small saving on those may be
// lost.
fn Ending.is_ahead_after_first_ticket(self, other: Ending) -> Bool {
  saved_on_stretches = (other.yen_for_later_stretches else 0) - (@yen_for_later_stretches else 0)
  saved_on_rides = other.yen_for_later_rides - @yen_for_later_rides
  saved_on_stretches + saved_on_rides >= settlement_step_yen
    or (saved_on_stretches >= 0
      and (@yen_for_later_rides, @meters) <= (other.yen_for_later_rides, other.meters))
}
