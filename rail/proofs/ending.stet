// Says what an ending has to do for a route, in exact arithmetic.

part of ending

// What a route needs from one of its stations on. It has got there with this reckoning, leaves on
// this line, has this many legs and meters to go, and comes to this amount in all.
pub spec data Need { so_far: Reckoning, line: Size?, legs: Int, meters: Int, amount: Int }

// The two are the same route's needs, before and after the step.
pub spec fn Need.leads_to(self, later: Need, step: Step, tariff: Tariff) -> Bool {
  opaque
  @so_far.is_under(tariff)
    and @so_far.after(step.hop, tariff) == later.so_far
    and @line == step.line
    and @legs == later.legs + (if later.line == step.line { 0 } else { 1 })
    and @meters == later.meters + step.hop.meters
    and @amount == later.amount
}

// The ending does as well as the route does. One on another line needs a leg to spare, since the
// route may have come by the line that it leaves on.
pub spec fn Ending.meets(self, need: Need) -> Bool {
  opaque
  need.so_far.is_sane()
    and @legs + (if @line == need.line { 0 } else { 1 }) <= need.legs
    and @least_after(need.so_far) is some(least)
    and (least < need.amount or (least == need.amount and @meters <= need.meters))
}

pub spec fn serves(way: Ending?, need: Need) -> Bool {
  way is some(ending) and ending.meets(need) and ending.yen_by_itself <= need.amount
}

pub spec fn Ending.least_after(self, so_far: Reckoning) -> Int? {
  if so_far.operator == @operator {
    @least_with_ride(so_far)
  } else {
    @yen_by_itself + try so_far.amount()
  }
}

pub spec fn Ending.least_with_ride(self, so_far: Reckoning) -> Int? {
  stretches = so_far.earlier_stretches
    + try least_yen_for(so_far.bands, so_far.stretch_meters + @ticket_meters)
  whole = try least_yen_for(so_far.bands, so_far.ride_meters + @ticket_meters)
  ride = match @yen_for_later_stretches {
    some(later) => (stretches + later + 9) / 10 * 10
    none => amount_due(stretches, whole)
  }

  so_far.earlier_rides + ride + @yen_for_later_rides
}

// An amount of any size, for a claim to range over.
spec data Amount { yen: Int }

// On the same ride, the ending comes to no more than this amount.
spec fn keeps_to(way: Ending?, ride: Reckoning, amount: Int) -> Bool {
  opaque
  way is some(ending) and ending.least_with_ride(ride) is some(least) and least <= amount
}

// It does so with one ticket for the whole ride.
spec fn Ending.keeps_whole_to(self, ride: Reckoning, amount: Int) -> Bool {
  opaque
  @yen_for_later_stretches is none
    and least_yen_for(ride.bands, ride.ride_meters + @ticket_meters) is some(whole)
    and ride.earlier_rides + whole + @yen_for_later_rides <= amount
}

// It's the other ending with a new first ticket, and has the right price by itself.
spec fn Ending.is_repriced(self, other: Ending, bands: [Band]) -> Bool {
  (@line, @operator, @legs, @meters) == (other.line, other.operator, other.legs, other.meters)
    and @is_priced_by(bands)
}

spec fn Ending.is_priced_by(self, bands: [Band]) -> Bool {
  opaque
  least_yen_for(bands, @ticket_meters) is some(fare)
    and @yen_by_itself
      == @yen_for_later_rides + match @yen_for_later_stretches {
        some(later) => (fare + later + 9) / 10 * 10
        none => Int(fare)
      }
}

proof fn a_ride_is_shared_or_starts(
  ending: Ending,
  before: Reckoning,
  ride: Reckoning,
  amount: Int,
) {
  require ending.is_priced_by(ride.bands), ending.operator == ride.operator, ride.is_sane()
  require if before.operator == ride.operator { ride == before } else { ride.starts_after(before) }
  claim if keeps_to(ending, ride, amount) {
    ending.least_after(before) is some(least) and least <= amount and ending.yen_by_itself <= amount
  }
}
