// Shows that a tally ends at a journey's price, and that its least amount is never more than that.

part of tally

// A tally in exact arithmetic.
pub spec data Reckoning {
  operator: Str,
  bands: [Band],
  earlier_rides: Int,
  ride_meters: Int,
  earlier_stretches: Int,
  stretch_meters: Int,
}

pub spec fn Tally.exact(self) -> Reckoning {
  Reckoning {
    operator: @operator,
    bands: @scale.bands,
    earlier_rides: @yen_for_earlier_rides,
    ride_meters: @ride_meters,
    earlier_stretches: @yen_for_earlier_stretches,
    stretch_meters: @stretch_meters,
  }
}

spec fn new_ride(operator: Str, bands: [Band], earlier_rides: Int) -> Reckoning {
  Reckoning {
    operator,
    bands,
    earlier_rides,
    ride_meters: 0,
    earlier_stretches: 0,
    stretch_meters: 0,
  }
}

pub spec fn reckon(hops: [Hop], tariff: Tariff) -> Reckoning? {
  new_ride("", [], 0).after_all(hops, tariff)
}

spec fn Reckoning.after_all(self, hops: [Hop], tariff: Tariff) -> Reckoning? {
  last = hops.last() else return self
  (try @after_all(hops[..hops.size - 1], tariff)).after(last, tariff)
}

// The ride that the hop is part of, which is a new one if the operator changes.
pub spec fn Reckoning.ride_for(self, hop: Hop, tariff: Tariff) -> Reckoning? {
  if not tariff.network.has_hop(hop) { return none }
  operator = tariff.network.operator_of(hop)
  if operator == @operator { return self }
  new_ride(operator, tariff.scale_of(operator).bands, try @amount())
}

pub spec fn Reckoning.after(self, hop: Hop, tariff: Tariff) -> Reckoning? {
  opaque
  ride = try @ride_for(hop, tariff)
  ride_meters = ride.ride_meters + hop.meters
  if is_covered(hop.section, tariff.date, tariff.passes) {
    earlier_stretches = ride.earlier_stretches + try yen_for(ride.bands, ride.stretch_meters)
    Reckoning { ..ride, ride_meters, earlier_stretches, stretch_meters: 0 }
  } else {
    Reckoning { ..ride, ride_meters, stretch_meters: ride.stretch_meters + hop.meters }
  }
}

pub spec fn Reckoning.amount(self) -> Int? {
  stretches = @earlier_stretches + try yen_for(@bands, @stretch_meters)
  @earlier_rides + amount_due(stretches, try yen_for(@bands, @ride_meters))
}

pub spec fn Reckoning.least_amount(self) -> Int? {
  stretches = @earlier_stretches + try least_yen_for(@bands, @stretch_meters)
  @earlier_rides + amount_due(stretches, try least_yen_for(@bands, @ride_meters))
}

// It's the reckoning of a path that has set off, and so has its operator's fares.
pub spec fn Reckoning.is_under(self, tariff: Tariff) -> Bool {
  @operator.size <= Size.max_items() and @bands == tariff.scale_of(@operator).bands and @is_sane()
}

pub spec fn Reckoning.is_sane(self) -> Bool {
  @earlier_rides >= 0 and @earlier_stretches >= 0 and 0 <= @stretch_meters <= @ride_meters
}

pub spec fn Reckoning.starts_after(self, before: Reckoning) -> Bool {
  before.amount() is some(amount) and self == new_ride(@operator, @bands, amount)
}

// The later reckoning is this ride's after some uncovered track.
pub spec fn Reckoning.pays_for(self, meters: Int, later: Reckoning) -> Bool {
  @is_sane()
    and later == Reckoning {
      ..self,
      ride_meters: @ride_meters + meters,
      stretch_meters: @stretch_meters + meters,
    }
}

// The later reckoning is this ride's after some covered track.
pub spec fn Reckoning.rides_free(self, meters: Int, later: Reckoning) -> Bool {
  @is_sane()
    and yen_for(@bands, @stretch_meters) is some(fare)
    and later == Reckoning {
      ..self,
      ride_meters: @ride_meters + meters,
      earlier_stretches: @earlier_stretches + fare,
      stretch_meters: 0,
    }
}

pub proof fn a_hop_joins_the_ride(before: Reckoning, hop: Hop, later: Reckoning, tariff: Tariff) {
  require before.is_under(tariff), before.after(hop, tariff) == later
  claim later.is_sane()
  claim before.ride_for(hop, tariff) is some(ride)
    and ride.is_under(tariff)
    and ride.operator == tariff.network.operator_of(hop)
    and (if before.operator == ride.operator { ride == before } else { ride.starts_after(before) })
    and if is_covered(hop.section, tariff.date, tariff.passes) {
      ride.rides_free(hop.meters, later)
    } else {
      ride.pays_for(hop.meters, later)
    }
}

pub proof fn a_reckoning_keeps_to_its_tariff(hops: [Hop], tariff: Tariff) {
  decreases hops.size
  claim if hops.size > 0 and reckon(hops, tariff) is some(reckoning) { reckoning.is_under(tariff) }

  if hops.size == 0 { return }
  a_reckoning_keeps_to_its_tariff(hops[..hops.size - 1], tariff)

  // The first hop starts a ride, since only the empty reckoning has no operator.
  if tariff.network.has_hop(hops[hops.size - 1]) {
    an_operator_has_a_name(hops[hops.size - 1], tariff.network)
  }
}

pub spec fn Reckoning.may_come_to(self, amount: Int) -> Bool {
  @least_amount() is some(least) and least <= amount
}

proof fn least_amount_is_least(reckoning: Reckoning) {
  claim if reckoning.amount() is some(amount) { reckoning.may_come_to(amount) }
}

proof fn least_amount_never_falls(before: Reckoning, hop: Hop, tariff: Tariff, amount: Int) {
  require before.after(hop, tariff) is some(next) and next.may_come_to(amount)
  claim before.may_come_to(amount)

  // A hop that starts a new ride fixes the last one's amount, which is no less than its least.
  least_amount_is_least(before)
}

pub proof fn no_part_rules_out_the_whole(hops: [Hop], count: Int, tariff: Tariff, amount: Int) {
  require 0 <= count <= hops.size, reckon(hops, tariff) is some(whole) and whole.amount() == amount
  decreases hops.size - count
  claim reckon(hops[..count], tariff) is some(part) and part.may_come_to(amount)

  if count == hops.size {
    // The whole path comes to its own amount.
    if reckon(hops, tariff) is some(whole) { least_amount_is_least(whole) }
  } else {
    no_part_rules_out_the_whole(hops, count + 1, tariff, amount)

    // Another hop can lower a path's amount, but not its least amount.
    if reckon(hops[..count], tariff) is some(part) {
      least_amount_never_falls(part, hops[count], tariff, amount)
    }
  }
}

pub proof fn one_more_hop(hops: [Hop], count: Int, tariff: Tariff) {
  require 0 <= count < hops.size
  claim reckon(hops[..count + 1], tariff)
    == if reckon(hops[..count], tariff) is some(part) {
      part.after(hops[count], tariff)
    } else {
      none
    }
}

// After `count` hops of a ride, `closed` of its stretches are behind.
proof fn ride_so_far(
  start: Reckoning,
  ride: Ride,
  parts: [SpanPrice],
  tariff: Tariff,
  count: Int,
  closed: Int,
) {
  require ride.is_on(tariff.network),
    are_stretches(parts, ride.hops, start.bands, tariff.date, tariff.passes)
  require start == new_ride(ride.operator, start.bands, start.earlier_rides)
  require 0 <= count <= ride.hops.size, 0 <= closed <= parts.size
  require closed == 0 or parts[closed - 1].span.end < count
  require closed == parts.size or count <= parts[closed].span.end
  decreases count
  claim start.after_all(ride.hops[..count], tariff) == Reckoning {
    ..start,
    ride_meters: total_meters(ride.hops[..count]),
    earlier_stretches: parts[..closed].sum(part => part.fare),
    stretch_meters: if parts.get(closed) is some(part) and part.span.start < count {
      total_meters(ride.hops[part.span.start..count])
    } else {
      0
    },
  }

  if count == 0 { return }
  is_free = is_covered(ride.hops[count - 1].section, tariff.date, tariff.passes)
  prove is_free != (closed < parts.size and parts[closed].span.start < count)
  if closed > 0 and parts[closed - 1].span.end == count - 1 {
    distances_are_positive(ride.hops[parts[closed - 1].span.start..count - 1], tariff.network)
    ride_so_far(start, ride, parts, tariff, count - 1, closed - 1)
  } else {
    ride_so_far(start, ride, parts, tariff, count - 1, closed)
  }
}

proof fn after_both(start: Reckoning, first: [Hop], second: [Hop], tariff: Tariff) {
  decreases second.size
  claim start.after_all(first + second, tariff)
    == if start.after_all(first, tariff) is some(middle) {
      middle.after_all(second, tariff)
    } else {
      none
    }

  if second.size > 0 { after_both(start, first, second[..second.size - 1], tariff) }
}

proof fn a_ride_starts_afresh(
  before: Reckoning,
  amount: Int,
  ride: Ride,
  count: Int,
  tariff: Tariff,
) {
  require before.amount() == amount, before.operator != ride.operator
  require ride.is_on(tariff.network), 1 <= count <= ride.hops.size
  decreases count

  spec start = new_ride(ride.operator, tariff.scale_of(ride.operator).bands, amount)
  claim before.after_all(ride.hops[..count], tariff) == start.after_all(ride.hops[..count], tariff)

  if count > 1 {
    a_ride_starts_afresh(before, amount, ride, count - 1, tariff)
  }
}

proof fn a_ride_adds_its_price(
  before: Reckoning,
  amount: Int,
  ride: Ride,
  priced: RidePrice,
  tariff: Tariff,
) {
  require before.amount() == amount, before.operator != ride.operator
  require ride.is_on(tariff.network), priced.is_for(ride, tariff.date, tariff.passes, tariff.fares)
  claim before.after_all(ride.hops, tariff) is some(next)
    and next.operator == ride.operator
    and next.amount() == amount + priced.amount

  parts = priced.uncovered
  start = new_ride(ride.operator, tariff.scale_of(ride.operator).bands, amount)
  is_open = parts.last() is some(last) and last.span.end == ride.hops.size
  distances_are_positive(ride.hops, tariff.network)
  if is_open {
    distances_are_positive(ride.hops[parts[parts.size - 1].span.start..], tariff.network)
  }

  a_ride_starts_afresh(before, amount, ride, ride.hops.size, tariff)
  ride_so_far(
    start,
    ride,
    parts,
    tariff,
    ride.hops.size,
    if is_open { parts.size - 1 } else { parts.size },
  )
}

proof fn rides_add_up(rides: [Ride], prices: [RidePrice], tariff: Tariff) {
  require rides.size == prices.size
  require every at, ride in rides {
    ride.is_on(tariff.network) and prices[at].is_for(ride, tariff.date, tariff.passes, tariff.fares)
  }

  require every at in 1..rides.size { rides[at - 1].operator != rides[at].operator }
  decreases rides.size
  claim reckon(rides.flat_map(ride => ride.hops), tariff) is some(whole)
    and whole.amount() == prices.sum(priced => priced.amount)
    and whole.operator == (rides.last()?.operator else "")

  ride = rides.last() else return
  last = rides.size - 1
  earlier = rides[..last].flat_map(other => other.hops)
  rides_add_up(rides[..last], prices[..last], tariff)
  after_both(new_ride("", [], 0), earlier, ride.hops, tariff)
  an_operator_has_a_name(ride.hops[0], tariff.network)
  if reckon(earlier, tariff) is some(before) {
    a_ride_adds_its_price(
      before,
      prices[..last].sum(priced => priced.amount),
      ride,
      prices[last],
      tariff,
    )
  }
}

proof fn distances_are_positive(hops: [Hop], network: Network) {
  require hops.size > 0, every hop in hops { network.has_hop(hop) }
  claim total_meters(hops) > 0
}

pub proof fn a_tally_ends_at_the_price(
  trip: Trip,
  hops: [Hop],
  statement: Statement,
  tariff: Tariff,
) {
  require trip.date == tariff.date, tariff.statement_of(trip) == statement
  require tariff.network.hops_of(trip.route) is some(traced) and traced == hops
  claim reckon(hops, tariff) is some(whole) and whole.amount() == statement.amount
  claim total_meters(hops) == statement.rides.sum(ride => ride.whole.meters)

  if Journey.of(trip, tariff.network) returns journey {
    rides_add_up(journey.rides, price(journey, tariff.passes, tariff.fares).rides, tariff)
    prove every at, ride in statement.rides {
      ride.whole.meters == total_meters(journey.rides[at].hops)
    }
  }
}
