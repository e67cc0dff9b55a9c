// Shows that the walk only turns back from routes that can't get onto the shortlist.

part of walk

spec fn Walk.is_sound(self) -> Bool {
  @graph.is_of(@tariff.network, @search.avoided_lines)
    and @tariff.date == @search.date
    and (every section: SectionId {
      @covered.has(section) == is_covered(section, @tariff.date, @tariff.passes)
    })
    and @graph.stations.position(@search.from) == @start
    and @graph.stations.position(@search.to) == @destination
    and @search.from != @search.to
    and @graph.are_legs_to(@destination, @legs_left)
}

// The progress has the right station, line, legs, distance and tally for its path.
spec fn Walk.agrees_with(self, progress: Progress) -> Bool {
  opaque
  network = @tariff.network
  (every hop in progress.path { network.has_hop(hop) })
    and progress.legs == network.legs_along(progress.path).size
    and progress.meters == total_meters(progress.path)
    and reckon(progress.path, @tariff) == progress.tally.exact()
    and match progress.path.last() {
      some(hop) => @graph.stations.position(network.end_of(hop)) == progress.station
        and progress.line is some(line)
        and @graph.lines.position(network.line_of(hop)) == line
      none => progress.station == @start and progress.line is none
    }
}

// The offer qualifies, has this many legs, and begins with the path.
spec fn Walk.leads_to(self, path: [Hop], offer: Offer, legs: Int) -> Bool {
  opaque
  @search.is_met_by(offer, @tariff)
    and offer.route.size == legs
    and @tariff.network.hops_of(offer.route) is some(hops)
    and path.is_prefix_of(hops)
}

// One of the departures that haven't been tried leads to the offer.
spec fn Walk.has_yet_to_try(self, visit: Visit, offer: Offer, legs: Int) -> Bool {
  @graph.departures.get(visit.progress.station) is some(steps)
    and any at in visit.tried..steps.size {
      @leads_to(visit.progress.path + [steps[at].hop], offer, legs)
    }
}

// The hops are a path through the graph from the start to the destination.
spec fn Walk.can_take(self, hops: [Hop]) -> Bool {
  @tariff.network.is_path(hops, @search.from, @search.to) and every hop in hops {
    any step in @graph.steps { step.hop == hop }
  }
}

proof fn an_offer_is_a_path(walk: Walk, offer: Offer, hops: [Hop]) {
  require walk.is_sound(), walk.search.is_met_by(offer, walk.tariff)
  require walk.tariff.network.hops_of(offer.route) is some(traced) and traced == hops
  claim walk.can_take(hops) and never_returns(hops, walk.tariff.network)
  claim walk.tariff.network.legs_along(hops) == offer.route
  claim reckon(hops, walk.tariff) is some(whole) and whole.amount() == offer.statement.amount
  claim total_meters(hops) == offer.meters()

  a_route_is_read_back(offer.route, hops, walk.tariff.network)
  a_route_keeps_to_its_lines(offer.route, hops, walk.tariff.network)
  a_tally_ends_at_the_price(walk.search.trip_by(offer.route), hops, offer.statement, walk.tariff)
}

proof fn no_more_legs_are_left(walk: Walk, hops: [Hop], count: Int, step: Step) {
  require walk.is_sound(), walk.can_take(hops), 1 <= count <= hops.size
  require walk.graph.steps.has(step), step.hop == hops[count - 1]
  decreases hops.size - count

  spec network = walk.tariff.network
  claim network.legs_along(hops[..count]).size + walk.legs_left[step.line]
    <= network.legs_along(hops).size

  if count == hops.size { return }
  if walk.graph.steps.first_where(next => next.hop == hops[count]) is some(next) {
    no_more_legs_are_left(walk, hops, count + 1, next)
  }
}

// The legs, distance and amount that `advance` goes by are no worse than the offer's.
spec fn Walk.is_bounded_by(self, path: [Hop], last: Step, offer: Offer, legs: Int) -> Bool {
  route = @tariff.network.legs_along(path)
  offer.route.size == legs
    and @legs_left.get(last.line) is some(legs_left)
    and route.size + legs_left <= legs
    and total_meters(path) <= offer.meters()
    and reckon(path, @tariff) is some(reckoning)
    and if last.to == @destination {
      route == offer.route and reckoning.amount() == offer.statement.amount
    } else {
      reckoning.may_come_to(offer.statement.amount)
    }
}

proof fn a_step_bounds_its_offers(walk: Walk, before: [Hop], step: Step, offer: Offer, legs: Int) {
  require walk.is_sound(),
    walk.graph.steps.has(step),
    walk.leads_to(before + [step.hop], offer, legs)

  spec path = before + [step.hop]
  claim walk.is_bounded_by(path, step, offer, legs)

  if walk.tariff.network.hops_of(offer.route) is some(hops) {
    an_offer_is_a_path(walk, offer, hops)
    prove path == hops[..path.size] and hops[path.size - 1] == step.hop

    // The prover finds this by itself, but only after a long search.
    a_part_is_no_longer(hops, path.size)
    no_more_legs_are_left(walk, hops, path.size, step)
    no_part_rules_out_the_whole(hops, path.size, walk.tariff, offer.statement.amount)
    prove if step.to == walk.destination { path.size == hops.size }
    prove if step.to == walk.destination { path == hops }
  }
}

proof fn a_part_is_no_longer(hops: [Hop], count: Int) {
  require 0 <= count <= hops.size
  claim total_meters(hops[..count]) <= total_meters(hops)
}

proof fn some_departure_goes_on(walk: Walk, progress: Progress, offer: Offer, legs: Int) {
  require walk.is_sound(), walk.agrees_with(progress), progress.station != walk.destination
  require walk.leads_to(progress.path, offer, legs)
  claim walk.has_yet_to_try(Visit { progress }, offer, legs)

  if walk.tariff.network.hops_of(offer.route) is some(hops) {
    an_offer_is_a_path(walk, offer, hops)
    count = progress.path.size
    prove count < hops.size
    prove walk.leads_to(progress.path + [hops[count]], offer, legs)
    prove any next in walk.graph.steps { next.hop == hops[count] }
    if walk.graph.steps.first_where(next => next.hop == hops[count]) is some(next) {
      prove next.from == progress.station
    }
  }
}

proof fn no_offer_comes_back(
  walk: Walk,
  earlier: Progress,
  before: [Hop],
  step: Step,
  offer: Offer,
  legs: Int,
) {
  require walk.is_sound(), walk.agrees_with(earlier), earlier.path.is_prefix_of(before)
  require walk.graph.steps.has(step), step.to == earlier.station
  claim not walk.leads_to(before + [step.hop], offer, legs)

  if walk.leads_to(before + [step.hop], offer, legs)
      and walk.tariff.network.hops_of(offer.route) is some(hops) {
    prove hops[before.size] == step.hop
    prove earlier.path.size == 0
      or hops[earlier.path.size - 1] == earlier.path[earlier.path.size - 1]
  }
}
