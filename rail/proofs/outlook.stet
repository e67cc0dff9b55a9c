// Shows that an outlook has an ending that's as good as the rest of any route.

part of walk

spec fn Outlook.meets(self, station: Size, need: Need) -> Bool {
  @endings.get(station) is some(endings) and any ending in endings { ending.meets(need) }
}

spec fn Outlook.affords(self, yen: Int) -> Bool {
  if @most_yen is some(most) { yen <= most }
}

spec fn Candidate.meets(self, station: Size, need: Need) -> Bool {
  @station == station and @ending.meets(need)
}

spec fn is_awaited(pending: [Candidate], station: Size, need: Need) -> Bool {
  any candidate in pending { candidate.meets(station, need) }
}

// The step leads from one need to the other, and the first is within the outlook's limits.
spec fn Walk.works_back(self, outlook: Outlook, step: Step, earlier: Need, later: Need) -> Bool {
  @graph.steps.has(step)
    and step.from != @start
    and earlier.leads_to(later, step, @tariff)
    and earlier.legs <= outlook.ending_legs
    and outlook.affords(earlier.amount)
}

// The outlook meets the needs of a route that has arrived, and so back along each step.
spec fn Walk.can_rely_on(self, outlook: Outlook) -> Bool {
  opaque
  (every need: Need {
    if (Ending {}).meets(need) { outlook.meets(@destination, need) }
  })
    and every step: Step, earlier: Need, later: Need {
      if @works_back(outlook, step, earlier, later) and outlook.meets(step.to, later) {
        outlook.meets(step.from, earlier)
      }
    }
}

// It's what the offer needs, if it changes lines after this progress.
spec fn Progress.has_need(self, need: Need, offer: Offer, route_legs: Int) -> Bool {
  offer.route.size == route_legs
    and need.so_far == @tally.exact()
    and need.legs == route_legs - @legs_so_far
    and offer.meters() >= 0
    and need.meters == offer.meters() - @meters
    and need.amount == offer.statement.amount
}

// What a route needs after this many of its hops.
spec fn Walk.need_after(self, hops: [Hop], count: Int, amount: Int) -> Need? {
  network = @tariff.network
  if not 0 <= count <= hops.size { return none }
  so_far = try reckon(hops[..count], @tariff)
  meters = total_meters(hops) - total_meters(hops[..count])
  next = hops.get(count) else return Need { so_far, line: none, legs: 0, meters, amount }
  if not network.has_hop(next) { return none }
  legs_to_go = network.legs_along(hops).size - network.legs_along(hops[..count + 1]).size + 1
  line = try @graph.lines.position(network.line_of(next))
  Need { so_far, line, legs: legs_to_go, meters, amount }
}

proof fn a_step_leads_to_the_next_need(
  walk: Walk,
  hops: [Hop],
  count: Int,
  step: Step,
  amount: Int,
) {
  require walk.is_sound(), walk.can_take(hops), 1 <= count < hops.size
  require walk.graph.steps.has(step), step.hop == hops[count]
  require reckon(hops, walk.tariff) is some(whole) and whole.amount() == amount
  claim walk.need_after(hops, count, amount) is some(earlier)
    and walk.need_after(hops, count + 1, amount) is some(later)
    and later.legs <= earlier.legs
    and later.amount == amount
    and earlier.leads_to(later, step, walk.tariff)

  network = walk.tariff.network
  no_part_rules_out_the_whole(hops, count, walk.tariff, amount)
  no_part_rules_out_the_whole(hops, count + 1, walk.tariff, amount)
  one_more_hop(hops, count, walk.tariff)
  a_reckoning_keeps_to_its_tariff(hops[..count], walk.tariff)
  prove total_meters(hops[..count + 1]) == total_meters(hops[..count]) + step.hop.meters
  if count + 1 == hops.size {
    prove hops[..count + 1] == hops
  } else {
    prove any next in walk.graph.steps { next.hop == hops[count + 1] }
    prove hops[..count + 2][..count + 1] == hops[..count + 1]
    prove network.legs_along(hops[..count + 2]).size
      == network.legs_along(hops[..count + 1]).size
        + if network.line_of(hops[count + 1]) == network.line_of(step.hop) { 0 } else { 1 }
  }
}

proof fn every_need_is_met(
  walk: Walk,
  outlook: Outlook,
  hops: [Hop],
  count: Int,
  station: Size,
  amount: Int,
) {
  require walk.is_sound(), walk.can_rely_on(outlook), outlook.affords(amount)
  require walk.can_take(hops), never_returns(hops, walk.tariff.network), 1 <= count <= hops.size
  require reckon(hops, walk.tariff) is some(whole) and whole.amount() == amount
  require walk.graph.stations.position(walk.tariff.network.end_of(hops[count - 1])) == station
  decreases hops.size - count
  claim walk.need_after(hops, count, amount) is some(need)
    and if need.legs <= outlook.ending_legs { outlook.meets(station, need) }

  if count == hops.size {
    a_reckoning_keeps_to_its_tariff(hops, walk.tariff)
    prove walk.need_after(hops, count, amount) is some(need) and (Ending {}).meets(need)
    return
  }

  prove any step in walk.graph.steps { step.hop == hops[count] }
  if walk.graph.steps.first_where(step => step.hop == hops[count]) is some(step) {
    a_step_leads_to_the_next_need(walk, hops, count, step, amount)
    every_need_is_met(walk, outlook, hops, count + 1, step.to, amount)
    prove step.from == station and station != walk.start
    if walk.need_after(hops, count, amount) is some(earlier)
        and walk.need_after(hops, count + 1, amount) is some(later) {
      prove if earlier.legs <= outlook.ending_legs {
        walk.works_back(outlook, step, earlier, later)
      }
    }
  }
}

proof fn the_outlook_allows_for_it(
  walk: Walk,
  outlook: Outlook,
  progress: Progress,
  offer: Offer,
  route_legs: Int,
) {
  require walk.is_sound(),
    walk.can_rely_on(outlook),
    walk.agrees_with(progress),
    progress.path.size > 0
  require walk.ends_a_leg(progress.path, offer, route_legs), progress.station != walk.destination
  require route_legs - progress.legs_so_far <= outlook.ending_legs
  claim any need: Need {
    progress.has_need(need, offer, route_legs)
      and (outlook.meets(progress.station, need) or not outlook.affords(need.amount))
  }

  if walk.tariff.network.hops_of(offer.route) is some(hops) {
    an_offer_is_a_path(walk, offer, hops)
    only_the_whole_arrives(walk, progress, offer, hops, route_legs)
    (count, amount) = (progress.path.size, offer.statement.amount)
    prove progress.path[count - 1] == hops[count - 1]
    prove progress.path + [hops[count]] == hops[..count + 1]
    prove walk.tariff.network.legs_along(hops[..count + 1]).size == progress.legs_so_far + 1
    prove any step in walk.graph.steps { step.hop == hops[count] }
    prove walk.need_after(hops, count, amount) is some(need)
      and progress.has_need(need, offer, route_legs)
    if outlook.affords(amount) {
      every_need_is_met(walk, outlook, hops, count, progress.station, amount)
    }
  }
}
