// Finds the routes that cost the company least, given an employee's passes.
//
// A route that reaches no station twice is a path through the graph, with a new leg wherever the
// line changes. The search has a round for each number of legs, which is that round's `route_legs`.
// It walks the paths a leg at a time, and keeps the best routes so far on a shortlist:
// - `try_next_legs` finds the *runs* from the end of a path. A run is the steps along one line, as
//   far as a leg could go.
// - `branches_along` makes a *branch* for each station of a run where the leg could end.
// - `take_branch` takes each, most promising first. It tries the next legs from there, or if it has
//   arrived, prices the route as a quote would.
//
// There are far too many paths to walk them all, and pruning.stet has each way of turning back.

part pruning, outlook, proofs/walk, proofs/pruning, proofs/outlook

import ./coverage { covered_sections, is_covered }
import ./ending { Ending, Need }
import ./graph { Graph, Step }
import ./journey { never_returns }
import ./network {
  Hop, Leg, SectionId, a_route_is_read_back, a_route_keeps_to_its_lines, a_line_does_not_fork,
  earlier_legs_stay, total_meters,
}
import ./offer { Offer, Score, Shortlist, are_in_order }
import ./search { Search, no_two_offers_tie }
import ./tally {
  Tally, a_reckoning_keeps_to_its_tariff, a_tally_ends_at_the_price, no_part_rules_out_the_whole,
  one_more_hop, reckon,
}
import ./tariff { Tariff }

pub fn best_offers(search: Search, graph: Graph, tariff: Tariff) -> List<Offer> {
  proved require graph.is_of(tariff.network, search.avoided_lines)
  proved require tariff.date == search.date and search.from != search.to
  claim result.size <= search.most_routes and are_in_order(result)
  claim every offer in result { search.is_met_by(offer, tariff) }
  claim every other: Offer {
    if search.is_met_by(other, tariff) and not result.has(other) {
      result.size == search.most_routes and every offer in result { offer.ranks_ahead_of(other) }
    }
  }

  destination = graph.number_of(search.to)
  walk = Walk {
    search,
    graph,
    tariff,
    covered: covered_sections(tariff.date, tariff.passes),
    start: graph.number_of(search.from),
    destination,
    legs_left: graph.legs_to(destination, search.most_legs),
  }

  var shortlist = Shortlist.new(search.most_routes)

  // A route of one leg never changes lines, so the first round needs no endings.
  var outlook = walk.outlook(ending_legs: 0, most_yen: none)

  // Routes with few legs are quick to find, and usually rule out most of the rest.
  for route_legs in 1..search.most_legs + 1 {
    invariant walk.can_rely_on(outlook)
    invariant every offer: Offer {
      if search.is_met_by(offer, tariff) and offer.route.size < route_legs {
        shortlist.accounts_for(offer)
      }
    }

    // The listed routes all have fewer legs, so only a cheaper one could get onto a full list.
    if outlook.ending_legs < min(route_legs - 1, most_legs_in_an_ending) {
      outlook = walk.outlook(route_legs - 1, shortlist.cutoff().map(worst => worst.amount - 1))
    }

    walk.try_next_legs([], Progress { station: walk.start }, route_legs, outlook, edit shortlist)
  }

  shortlist.offers
}

data Walk {
  search: read Search,
  graph: read Graph,
  tariff: Tariff,
  covered: List<SectionId>,
  start: Size,
  destination: Size,
  legs_left: List<Size>,  // For each line, the fewest legs that have to follow one on it.
}

// How far a path has got.
data Progress {
  station: Size,
  line: Size? = none,
  legs_so_far: Int = 0,
  meters: Int = 0,
  tally: Tally = Tally {},
  path: ProofOnly<List<Hop>> = proof_only([]),
}

// A leg that could come next, and a score that no route that takes it can beat.
data Branch { steps: [Step], progress: Progress, bound: Score }

// Offers the shortlist every route that could get onto it, of those that have exactly
// `route_legs` legs and start a new one where the path ends.
fn Walk.try_next_legs(
  self,
  path: [Step],
  before: Progress,
  route_legs: Int,
  outlook: Outlook,
  edit shortlist: Shortlist,
) {
  proved require @is_sound() and @can_rely_on(outlook)
  proved require @is_reached_by(before, path) and before.station != @destination
  proved require every offer in shortlist.offers { @search.is_met_by(offer, @tariff) }
  claim every offer in shortlist.offers { @search.is_met_by(offer, @tariff) }
  claim shortlist.capacity == old shortlist.capacity
  claim every offer: Offer {
    if (old shortlist).accounts_for(offer) or @ends_a_leg(before.path, offer, route_legs) {
      shortlist.accounts_for(offer)
    }
  }

  var is_visited = List.filled(@graph.departures.size, false)
  is_visited[@start] = true
  for step in path {
    invariant @are_passed(is_visited, before.path)

    is_visited[step.to] = true
  }

  if @is_dead_end(before, is_visited, route_legs, shortlist) { return }
  runs = @runs_from(before, is_visited, route_legs)
  var branches = List<Branch>()
  for at, run in runs {
    invariant every branch in branches { @is_branch(branch, path, route_legs) }
    invariant every offer: Offer {
      if (any done in runs[..at] { @rides_along(done, before.path, offer, route_legs) }) {
        shortlist.accounts_for(offer)
          or any branch in branches { @ends_a_leg(branch.progress.path, offer, route_legs) }
      }
    }

    branches.append(@branches_along(run, proof_only(path), before, route_legs, outlook, shortlist))
  }

  // The order only matters for speed. It's the shortlist's own, so the best routes are found first.
  branches.sort_by(branch => {
    last = branch.steps[branch.steps.size - 1].hop
    (branch.bound, @tariff.network.line_of(last), @tariff.network.end_of(last))
  })

  for at, branch in branches {
    invariant every offer in shortlist.offers { @search.is_met_by(offer, @tariff) }

    invariant every offer: Offer {
      if @ends_a_leg(before.path, offer, route_legs) {
        shortlist.accounts_for(offer) or any later in at..branches.size {
          @ends_a_leg(branches[later].progress.path, offer, route_legs)
        }
      }
    }

    @take_branch(branch, path, route_legs, outlook, edit shortlist)
  }
}

// Offers the shortlist every route that takes the branch and could get onto it.
fn Walk.take_branch(
  self,
  branch: Branch,
  before: [Step],
  route_legs: Int,
  outlook: Outlook,
  edit shortlist: Shortlist,
) {
  proved require @is_sound() and @can_rely_on(outlook)
  proved require @is_branch(branch, before, route_legs)
  proved require every offer in shortlist.offers { @search.is_met_by(offer, @tariff) }
  claim every offer in shortlist.offers { @search.is_met_by(offer, @tariff) }
  claim shortlist.capacity == old shortlist.capacity
  claim every offer: Offer {
    if (old shortlist).accounts_for(offer) or @ends_a_leg(branch.progress.path, offer, route_legs) {
      shortlist.accounts_for(offer)
    }
  }

  if @is_outranked(branch, before, proof_only(route_legs), shortlist) { return }
  path = before + branch.steps
  prove every offer: Offer {
    if @ends_a_leg(branch.progress.path, offer, route_legs) {
      @starts_route_of(branch.progress, offer)
    }
  } by {
    whole_legs_start_the_route(self, branch.progress, offer, route_legs)
  }

  if branch.progress.station == @destination {
    @offer(@route_along(path), edit shortlist)
  } else {
    @try_next_legs(path, branch.progress, route_legs, outlook, edit shortlist)
  }
}

fn Walk.route_along(self, path: [Step]) -> List<Leg> {
  claim if (every hop in hops_in(path) { @tariff.network.has_hop(hop) }) {
    result == @tariff.network.legs_along(hops_in(path))
  }

  @tariff.network.route_along(path.map(step => step.hop))
}

// Returns the steps along each line that the next leg could take, as far as it could go.
fn Walk.runs_from(self, before: Progress, is_visited: [Bool], route_legs: Int) -> List<List<Step>> {
  proved require @is_sound() and @agrees_with(before) and before.station != @destination
  proved require @are_passed(is_visited, before.path)
  claim every run in result { @are_in_graph(run) }
  claim every offer: Offer {
    if @ends_a_leg(before.path, offer, route_legs) {
      any run in result { @rides_along(run, before.path, offer, route_legs) }
    }
  }

  var runs = List<List<Step>>()
  departures = @graph.departures[before.station]
  for first in departures {
    if @can_board(before, first, route_legs) { runs.push(@run_from(first, is_visited)) }
  }

  prove every offer: Offer {
    if @ends_a_leg(before.path, offer, route_legs) {
      any run in runs { @rides_along(run, before.path, offer, route_legs) }
    }
  } by {
    some_run_is_taken(self, before, runs, is_visited, offer, route_legs)
  }

  runs
}

fn Walk.run_from(self, first: Step, is_visited: [Bool]) -> List<Step> {
  proved require @is_sound() and @graph.steps.has(first)
  claim @are_in_graph(result) and @is_run_from(result, first, is_visited)

  var run = List<Step>(), next: Step? = first
  while next is some(step) and not is_visited[step.to] {
    invariant @are_in_graph(run) and @is_start_of_run(run, first, next)

    run.push(step)
    next = @step_after(step)
  }

  run
}

// Returns the next step along the same line, unless this one arrives or the line ends.
fn Walk.step_after(self, last: Step) -> Step? {
  if last.to == @destination { return none }
  steps = try @graph.departures.get(last.to)
  steps.first_where(step => step.line == last.line and step.hop.direction == last.hop.direction)
}

// Returns a branch for each station of the run where it could be worth ending the leg.
fn Walk.branches_along(
  self,
  run: [Step],
  path: ProofOnly<[Step]>,
  before: Progress,
  route_legs: Int,
  outlook: Outlook,
  shortlist: Shortlist,
) -> List<Branch> {
  from self, run, before
  proved require @is_sound() and @can_rely_on(outlook)
  proved require @is_reached_by(before, path) and @are_in_graph(run)
  claim every branch in result { @is_branch(branch, path, route_legs) }
  claim every offer: Offer {
    if @rides_along(run, before.path, offer, route_legs) {
      shortlist.accounts_for(offer)
        or any branch in result { @ends_a_leg(branch.progress.path, offer, route_legs) }
    }
  }

  var branches = List<Branch>(), progress = before
  for at, step in run {
    invariant @agrees_with(progress) and progress.path == before.path + hops_in(run[..at])
    invariant every branch in branches { @is_branch(branch, path, route_legs) }
    invariant every offer: Offer {
      if @rides_along(run[..at], before.path, offer, route_legs) {
        shortlist.accounts_for(offer)
          or any branch in branches { @ends_a_leg(branch.progress.path, offer, route_legs) }
      }
    }

    prove progress.path + [step.hop] == before.path + hops_in(run[..at + 1])
    prove every offer: Offer {
      if @rides_along(run, before.path, offer, route_legs) {
        @rides_along(run[..at], before.path, offer, route_legs)
          or @leads_to(progress.path + [step.hop], offer, route_legs)
      }
    } by {
      a_leg_ends_or_goes_on(self, run, at, before.path, offer, route_legs)
    }

    progress = @progress_after(progress, step) else break
    if @is_already_too_dear(progress, route_legs, shortlist) { break }
    prove every offer: Offer {
      if @rides_along(run[..at + 1], before.path, offer, route_legs) {
        @rides_along(run[..at], before.path, offer, route_legs)
          or @ends_a_leg(progress.path, offer, route_legs)
      }
    }

    bound = @bound_after_leg(progress, route_legs, outlook) else continue
    if shortlist.rules_out(bound) { continue }
    branch = Branch { steps: run[..at + 1], progress, bound }
    prove @is_branch(branch, path, route_legs)
    branches.push(branch)
  }

  branches
}

// Takes a step. Returns none if a ride would then have no fare, however the path went on.
fn Walk.progress_after(self, before: Progress, step: Step) -> Progress? {
  from self, before
  proved require @is_sound() and @agrees_with(before) and @graph.steps.has(step)
  spec path = before.path + [step.hop]
  claim if result is some(next) { next.path == path and @agrees_with(next) }
  claim every offer: Offer, route_legs: Int {
    if result is none { not @leads_to(path, offer, route_legs) }
  }

  prove every offer: Offer, route_legs: Int {
    if @leads_to(path, offer, route_legs) { @is_bounded_by(path, offer, route_legs) }
  } by {
    a_path_bounds_its_offers(self, path, offer, route_legs)
  }

  tally = try before.tally.after(step.hop, @covered.has(step.hop.section), @tariff)
  Progress {
    station: step.to,
    line: step.line,
    legs_so_far: before.legs_so_far + if before.line == step.line { 0 } else { 1 },
    meters: before.meters + step.hop.meters,
    tally,
    path: proof_only(path),
  }
}

// Puts a route to the shortlist if it qualifies. That's checked here from scratch, so a slip in the
// walk can't lead to an offer that would be refused or priced differently.
fn Walk.offer(self, route: [Leg], edit shortlist: Shortlist) {
  proved require every offer in shortlist.offers { @search.is_met_by(offer, @tariff) }
  claim every offer in shortlist.offers { @search.is_met_by(offer, @tariff) }
  claim shortlist.capacity == old shortlist.capacity
  claim every offer: Offer {
    if (old shortlist).accounts_for(offer)
        or (offer.route == route and @search.is_met_by(offer, @tariff)) {
      shortlist.accounts_for(offer)
    }
  }

  if not @search.fits(route, @tariff.network) { return }
  statement = @tariff.statement_of(@search.trip_by(route)) else return
  offer = Offer { route, statement }
  prove every listed in shortlist.offers {
    listed == offer
      or (listed.route != offer.route
        and (listed.ranks_ahead_of(offer) or offer.ranks_ahead_of(listed)))
  } by {
    no_two_offers_tie(@search, @tariff, listed, offer)
  }

  shortlist.consider(offer)
}
