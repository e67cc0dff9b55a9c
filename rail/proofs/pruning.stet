// Shows that the walk only turns back from routes that can't get onto the shortlist.

part of walk

proof fn no_more_legs_are_left(walk: Walk, hops: [Hop], count: Int, step: Step) {
  require walk.is_sound(), walk.can_take(hops), 1 <= count <= hops.size
  require walk.graph.steps.has(step), step.hop == hops[count - 1]
  decreases hops.size - count

  spec network = walk.tariff.network
  claim network.legs_along(hops[..count]).size + walk.legs_left[step.line]
    <= network.legs_along(hops).size

  if count == hops.size { return }
  if walk.graph.steps.first_where(next => next.hop == hops[count]) is some(next) {
    no_more_legs_are_left(walk, hops, count + 1, next)
  }
}

// The distance and amount of the path so far are no worse than the offer's.
spec fn Walk.is_bounded_by(self, path: [Hop], offer: Offer, route_legs: Int) -> Bool {
  offer.route.size == route_legs
    and total_meters(path) <= offer.meters()
    and reckon(path, @tariff) is some(reckoning)
    and reckoning.may_come_to(offer.statement.amount)
}

proof fn a_path_bounds_its_offers(walk: Walk, path: [Hop], offer: Offer, route_legs: Int) {
  require walk.is_sound(), walk.leads_to(path, offer, route_legs)
  claim walk.is_bounded_by(path, offer, route_legs)

  if walk.tariff.network.hops_of(offer.route) is some(hops) {
    an_offer_is_a_path(walk, offer, hops)
    prove path == hops[..path.size]

    // The prover finds this by itself, but only after a long search.
    a_part_is_no_longer(hops, path.size)
    no_part_rules_out_the_whole(hops, path.size, walk.tariff, offer.statement.amount)
  }
}

proof fn a_part_is_no_longer(hops: [Hop], count: Int) {
  require 0 <= count <= hops.size
  claim total_meters(hops[..count]) <= total_meters(hops)
}

// At the destination the path is the whole offer. Anywhere else, the offer boards another line.
spec fn Walk.arrives_or_changes(self, progress: Progress, offer: Offer, route_legs: Int) -> Bool {
  if progress.station == @destination {
    progress.legs_so_far == route_legs and progress.tally.exact().amount() == offer.statement.amount
  } else {
    @graph.departures.get(progress.station) is some(steps) and any first in steps {
      progress.line != first.line
        and @legs_left.get(first.line) is some(legs_left)
        and progress.legs_so_far + legs_left < route_legs
        and @leads_to(progress.path + [first.hop], offer, route_legs)
    }
  }
}

proof fn a_leg_arrives_or_changes(walk: Walk, progress: Progress, offer: Offer, route_legs: Int) {
  require walk.is_sound(),
    walk.agrees_with(progress),
    walk.ends_a_leg(progress.path, offer, route_legs)
  claim walk.arrives_or_changes(progress, offer, route_legs)

  if walk.tariff.network.hops_of(offer.route) is some(hops) {
    an_offer_is_a_path(walk, offer, hops)
    only_the_whole_arrives(walk, progress, offer, hops, route_legs)
    count = progress.path.size
    if count == hops.size { return }

    prove progress.path + [hops[count]] == hops[..count + 1]
    prove walk.leads_to(progress.path + [hops[count]], offer, route_legs)
    prove any next in walk.graph.steps { next.hop == hops[count] }
    if walk.graph.steps.first_where(next => next.hop == hops[count]) is some(next) {
      prove next.from == progress.station
      prove progress.line != next.line
      prove walk.tariff.network.legs_along(hops[..count + 1]).size == progress.legs_so_far + 1
      no_more_legs_are_left(walk, hops, count + 1, next)
    }
  }
}

// If the step leads to a station that can arrive, it leaves from another or from one that's been
// passed, but not from the end of the path.
spec fn is_followed_back(step: Step, can_arrive: [Bool], is_visited: [Bool], end: Size) -> Bool {
  if can_arrive.get(step.to) == true {
    step.from != end and (is_visited.get(step.from) == true or can_arrive.get(step.from) == true)
  }
}

proof fn no_offer_is_cut_off(
  walk: Walk,
  progress: Progress,
  can_arrive: [Bool],
  is_visited: [Bool],
  offer: Offer,
  route_legs: Int,
) {
  require walk.is_sound(), walk.agrees_with(progress), progress.station != walk.destination
  require walk.are_passed(is_visited, progress.path), can_arrive.get(walk.destination) == true
  require every step in walk.graph.steps {
    is_followed_back(step, can_arrive, is_visited, progress.station)
  }

  claim not walk.leads_to(progress.path, offer, route_legs)

  if walk.leads_to(progress.path, offer, route_legs)
      and walk.tariff.network.hops_of(offer.route) is some(hops) {
    an_offer_is_a_path(walk, offer, hops)
    only_the_whole_arrives(walk, progress, offer, hops, route_legs)
    count = progress.path.size
    if walk.graph.steps.first_where(step => step.hop == hops[count]) is some(step) {
      prove step.from == progress.station
      the_rest_can_arrive(walk, hops, count, count, step, can_arrive, is_visited, progress.station)
    }
  }
}

proof fn the_rest_can_arrive(
  walk: Walk,
  hops: [Hop],
  passed: Int,
  at: Int,
  step: Step,
  can_arrive: [Bool],
  is_visited: [Bool],
  end: Size,
) {
  require walk.is_sound(), walk.can_take(hops), never_returns(hops, walk.tariff.network)
  require 0 <= passed <= at < hops.size, walk.graph.steps.has(step), step.hop == hops[at]
  require walk.are_passed(is_visited, hops[..passed]), can_arrive.get(walk.destination) == true
  require every other in walk.graph.steps { is_followed_back(other, can_arrive, is_visited, end) }
  decreases hops.size - at
  claim can_arrive.get(step.to) == true

  if at + 1 == hops.size { return }
  prove any next in walk.graph.steps { next.hop == hops[at + 1] }
  if walk.graph.steps.first_where(next => next.hop == hops[at + 1]) is some(next) {
    the_rest_can_arrive(walk, hops, passed, at + 1, next, can_arrive, is_visited, end)
    prove next.from == step.to
    prove not walk.has_passed(hops[..passed], step.to)
  }
}
