// Shows that every route that qualifies is a path, and that each of its legs lies along a run.

part of walk

spec fn Walk.is_sound(self) -> Bool {
  @graph.is_of(@tariff.network, @search.avoided_lines)
    and @tariff.date == @search.date
    and (every section: SectionId {
      @covered.has(section) == is_covered(section, @tariff.date, @tariff.passes)
    })
    and @graph.stations.position(@search.from) == @start
    and @graph.stations.position(@search.to) == @destination
    and @search.from != @search.to
    and @graph.are_legs_to(@destination, @legs_left)
}

// The progress has the right station, line, legs, distance and tally for its path.
spec fn Walk.agrees_with(self, progress: Progress) -> Bool {
  opaque
  network = @tariff.network
  (every hop in progress.path { network.has_hop(hop) })
    and progress.legs_so_far == network.legs_along(progress.path).size
    and progress.meters == total_meters(progress.path)
    and reckon(progress.path, @tariff) == progress.tally.exact()
    and match progress.path.last() {
      some(hop) => @graph.stations.position(network.end_of(hop)) == progress.station
        and progress.line is some(line)
        and @graph.lines.position(network.line_of(hop)) == line
      none => progress.station == @start and progress.line is none
    }
}

// The offer qualifies, has this many legs, and begins with the path.
spec fn Walk.leads_to(self, path: [Hop], offer: Offer, route_legs: Int) -> Bool {
  opaque
  @search.is_met_by(offer, @tariff)
    and offer.route.size == route_legs
    and @tariff.network.hops_of(offer.route) is some(hops)
    and path.is_prefix_of(hops)
}

// It leads to the offer, and ends between two of the offer's legs or at one of its ends.
spec fn Walk.ends_a_leg(self, path: [Hop], offer: Offer, route_legs: Int) -> Bool {
  opaque
  network = @tariff.network
  @leads_to(path, offer, route_legs)
    and network.hops_of(offer.route) is some(hops)
    and if path.last() is some(last) and hops.get(path.size) is some(next) {
      network.has_hop(last)
        and network.has_hop(next)
        and network.line_of(last) != network.line_of(next)
    }
}

spec fn hops_in(steps: [Step]) -> [Hop] { steps.map(step => step.hop) }

spec fn Walk.is_reached_by(self, progress: Progress, path: [Step]) -> Bool {
  @agrees_with(progress) and progress.path == hops_in(path) and @are_in_graph(path)
}

spec fn Walk.are_in_graph(self, steps: [Step]) -> Bool {
  every step in steps { @graph.steps.has(step) }
}

// The branch goes on from the path, and its score is as good as that of any offer that takes it.
spec fn Walk.is_branch(self, branch: Branch, path: [Step], route_legs: Int) -> Bool {
  opaque
  @is_reached_by(branch.progress, path + branch.steps) and every offer: Offer {
    if @ends_a_leg(branch.progress.path, offer, route_legs) { branch.bound.is_bound_for(offer) }
  }
}

// One of the offer's legs ends at a station of the run, which goes on from the path.
spec fn Walk.rides_along(self, run: [Step], path: [Hop], offer: Offer, route_legs: Int) -> Bool {
  opaque
  any last in 0..run.size {
    @ends_a_leg(path + hops_in(run[..last + 1]), offer, route_legs)
  }
}

// The run follows a line from its first step, and `next` is the step that would come after it.
spec fn Walk.is_start_of_run(self, run: [Step], first: Step, next: Step?) -> Bool {
  (if next is some(step) { @graph.steps.has(step) })
    and (every at in 1..run.size { @step_after(run[at - 1]) == run[at] })
    and if run.is_empty() {
      next == first
    } else {
      run[0] == first and next == @step_after(run[run.size - 1])
    }
}

// The run only stops where there's no next step, or that would reach a station again.
spec fn Walk.is_run_from(self, run: [Step], first: Step, is_visited: [Bool]) -> Bool {
  opaque
  next = if run.last() is some(last) { @step_after(last) } else { some(first) }
  @is_start_of_run(run, first, next) and if next is some(step) { is_visited.get(step.to) == true }
}

spec fn Walk.has_passed(self, path: [Hop], station: Int) -> Bool {
  station == @start or any hop in path {
    @tariff.network.has_hop(hop)
      and @graph.stations.position(@tariff.network.end_of(hop)) == station
  }
}

spec fn Walk.are_passed(self, is_visited: [Bool], path: [Hop]) -> Bool {
  every station, is_marked in is_visited {
    if is_marked { @has_passed(path, station) }
  }
}

// The hops are a path through the graph from the start to the destination.
spec fn Walk.can_take(self, hops: [Hop]) -> Bool {
  @tariff.network.is_path(hops, @search.from, @search.to) and every hop in hops {
    any step in @graph.steps { step.hop == hop }
  }
}

proof fn an_offer_is_a_path(walk: Walk, offer: Offer, hops: [Hop]) {
  require walk.is_sound(), walk.search.is_met_by(offer, walk.tariff)
  require walk.tariff.network.hops_of(offer.route) is some(traced) and traced == hops
  claim walk.can_take(hops) and never_returns(hops, walk.tariff.network)
  claim walk.tariff.network.legs_along(hops) == offer.route
  claim reckon(hops, walk.tariff) is some(whole) and whole.amount() == offer.statement.amount
  claim total_meters(hops) == offer.meters()

  a_route_is_read_back(offer.route, hops, walk.tariff.network)
  a_route_keeps_to_its_lines(offer.route, hops, walk.tariff.network)
  a_tally_ends_at_the_price(walk.search.trip_by(offer.route), hops, offer.statement, walk.tariff)
}

proof fn only_the_whole_arrives(
  walk: Walk,
  progress: Progress,
  offer: Offer,
  hops: [Hop],
  route_legs: Int,
) {
  require walk.is_sound(),
    walk.agrees_with(progress),
    walk.leads_to(progress.path, offer, route_legs)
  require walk.tariff.network.hops_of(offer.route) is some(traced) and traced == hops
  claim progress.path.size <= hops.size and progress.path == hops[..progress.path.size]
  claim (progress.station == walk.destination) == (progress.path.size == hops.size)
}

// The legs so far are the offer's first ones, and at the destination they're all of them.
spec fn Walk.starts_route_of(self, progress: Progress, offer: Offer) -> Bool {
  route = @tariff.network.legs_along(progress.path)
  @search.is_met_by(offer, @tariff)
    and route.is_prefix_of(offer.route)
    and if progress.station == @destination { route == offer.route }
}

proof fn whole_legs_start_the_route(walk: Walk, progress: Progress, offer: Offer, route_legs: Int) {
  require walk.is_sound(),
    walk.agrees_with(progress),
    walk.ends_a_leg(progress.path, offer, route_legs)
  claim walk.starts_route_of(progress, offer)

  if walk.tariff.network.hops_of(offer.route) is some(hops) {
    an_offer_is_a_path(walk, offer, hops)
    only_the_whole_arrives(walk, progress, offer, hops, route_legs)
    if 0 < progress.path.size < hops.size {
      prove progress.path[progress.path.size - 1] == hops[progress.path.size - 1]
      earlier_legs_stay(hops, progress.path.size, hops.size, walk.tariff.network)
    }
  }
}

proof fn a_leg_ends_or_goes_on(
  walk: Walk,
  run: [Step],
  count: Int,
  path: [Hop],
  offer: Offer,
  route_legs: Int,
) {
  require 0 <= count < run.size, walk.rides_along(run, path, offer, route_legs)
  claim walk.rides_along(run[..count], path, offer, route_legs)
    or walk.leads_to(path + hops_in(run[..count + 1]), offer, route_legs)
}

proof fn some_run_is_taken(
  walk: Walk,
  before: Progress,
  runs: [List<Step>],
  is_visited: [Bool],
  offer: Offer,
  route_legs: Int,
) {
  require walk.is_sound(), walk.agrees_with(before), before.station != walk.destination
  require walk.ends_a_leg(before.path, offer, route_legs), walk.are_passed(is_visited, before.path)
  require every run in runs { walk.are_in_graph(run) }
  require walk.graph.departures.get(before.station) is some(steps) and every first in steps {
    if walk.can_board(before, first, route_legs) {
      any run in runs { walk.is_run_from(run, first, is_visited) }
    }
  }

  claim any run in runs { walk.rides_along(run, before.path, offer, route_legs) }

  a_leg_arrives_or_changes(walk, before, offer, route_legs)
  prove every first in walk.graph.departures[before.station] {
    every run in runs {
      if walk.leads_to(before.path + [first.hop], offer, route_legs)
          and walk.is_run_from(run, first, is_visited) {
        walk.rides_along(run, before.path, offer, route_legs)
      }
    }
  } by {
    no_offer_comes_back(walk, before.path, before.path, first, offer, route_legs)
    a_leg_keeps_to_its_run(walk, before.path, run, is_visited, 1, offer, route_legs)
  }
}

proof fn a_leg_keeps_to_its_run(
  walk: Walk,
  path: [Hop],
  run: [Step],
  is_visited: [Bool],
  count: Int,
  offer: Offer,
  route_legs: Int,
) {
  require walk.is_sound(), walk.are_passed(is_visited, path), 1 <= count <= run.size
  require walk.are_in_graph(run), walk.is_run_from(run, run[0], is_visited)
  require walk.leads_to(path + hops_in(run[..count]), offer, route_legs)
  decreases run.size - count
  claim walk.rides_along(run, path, offer, route_legs)

  so_far = path + hops_in(run[..count])
  if walk.ends_a_leg(so_far, offer, route_legs) { return }

  a_leg_goes_on_along_its_line(walk, so_far, run[count - 1], offer, route_legs)
  if walk.step_after(run[count - 1]) is some(next) {
    no_offer_comes_back(walk, path, so_far, next, offer, route_legs)
    a_leg_keeps_to_its_run(walk, path, run, is_visited, count + 1, offer, route_legs)
  }
}

proof fn a_leg_goes_on_along_its_line(
  walk: Walk,
  path: [Hop],
  last: Step,
  offer: Offer,
  route_legs: Int,
) {
  require walk.is_sound(), walk.graph.steps.has(last), path.last() == last.hop
  require walk.leads_to(path, offer, route_legs), not walk.ends_a_leg(path, offer, route_legs)
  claim walk.step_after(last) is some(next)
    and walk.graph.steps.has(next)
    and walk.leads_to(path + [next.hop], offer, route_legs)

  network = walk.tariff.network
  if network.hops_of(offer.route) is some(hops) {
    an_offer_is_a_path(walk, offer, hops)
    count = path.size
    prove count < hops.size and hops[count - 1] == last.hop
    prove network.start_of(hops[count]) == network.end_of(last.hop)
    prove last.to != walk.destination
    a_line_does_not_fork(last.hop, hops[count], network)
    prove hops[count].direction == last.hop.direction
    prove walk.leads_to(path + [hops[count]], offer, route_legs)
    if walk.graph.steps.first_where(taken => taken.hop == hops[count]) is some(taken) {
      prove walk.step_after(last) is not none
      if walk.step_after(last) is some(next) {
        prove walk.graph.steps.has(next) and next.from == last.to and next.line == last.line
        a_line_does_not_fork(next.hop, hops[count], network)
      }
    }
  }
}

proof fn no_offer_comes_back(
  walk: Walk,
  earlier: [Hop],
  before: [Hop],
  step: Step,
  offer: Offer,
  route_legs: Int,
) {
  require walk.is_sound(), earlier.is_prefix_of(before), walk.graph.steps.has(step)
  require walk.leads_to(before + [step.hop], offer, route_legs)
  claim not walk.has_passed(earlier, step.to)

  if walk.tariff.network.hops_of(offer.route) is some(hops) {
    an_offer_is_a_path(walk, offer, hops)
    prove hops[before.size] == step.hop
    prove every at, hop in earlier { hops[at] == hop }
  }
}
