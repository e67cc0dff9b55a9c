// Finds the routes that cost the company least, given an employee's passes.
//
// A route that reaches no station twice is a path through the graph, with a new leg wherever the
// line changes. The search walks those paths, and turns back from any that can no longer be among
// the best. One that arrives is priced as a quote would price it.

import time { Date }
import ./graph { Graph, Step }
import ./journey { Journey, Trip, is_one_way, never_returns }
import ./network { Hop, Leg, Network }
import ./offer { Offer, Score, Shortlist, are_in_order }
import ./problem { Limit, Problem }
import ./tally { Tally, Tariff }

pub data Search {
  employee: Text,
  date: Date,
  from: Text,
  to: Text,
  most_legs: Int,
  most_routes: Int,
  avoided_lines: List<Text> = [],
}

pub spec fn Search.is_valid_on(self, network: Network) -> Bool {
  @employee != ""
    and network.has_station(@from)
    and network.has_station(@to)
    and @from != @to
    and (every line in @avoided_lines { network.has_line(line) })
    and 1 <= @most_legs <= 4
    and 1 <= @most_routes <= 20
}

// The route meets every condition of the search, apart from having fares.
pub spec fn Search.allows(self, route: [Leg], network: Network) -> Bool {
  1 <= route.size <= @most_legs
    and route[0].from == @from
    and route[route.size - 1].to == @to
    and (every leg in route {
      leg.direction is not none and not @avoided_lines.has(leg.line)
    })
    and (every at in 1..route.size { route[at - 1].line != route[at].line })
    and network.hops_of(route) is some(hops)
    and never_returns(hops, network)
}

// The offer's route is allowed and has fares, and the offer has that route's statement.
pub spec fn Search.is_met_by(self, offer: Offer, tariff: Tariff) -> Bool {
  @allows(offer.route, tariff.network)
    and tariff.statement_of(@trip_by(offer.route)) == offer.statement
}

pub fn Search.trip_by(self, route: [Leg]) -> Trip {
  Trip { employee: @employee, date: @date, route }
}

pub fn Search.check(self, network: Network) fails Problem {
  claim succeeds == @is_valid_on(network)
  claim (fails :empty_name(_)) == (@employee == "")

  if @employee.is_empty() { fail :empty_name(:employee) }
  if not network.has_station(@from) { fail :unknown_station(@from) }
  if not network.has_station(@to) { fail :unknown_station(@to) }
  if @from == @to { fail :destination_is_start(@to) }
  check_avoided_lines(@avoided_lines, network)
  check_limit(:legs, @most_legs)
  check_limit(:routes, @most_routes)
}

// A misspelled line would otherwise be offered to someone who meant to avoid it.
pub fn check_avoided_lines(lines: [Text], network: Network) fails Problem {
  for line in lines {
    if not network.has_line(line) { fail :unknown_line(line) }
  }
}

pub fn check_limit(limit: Limit, given: Int) fails Problem {
  if not 1 <= given <= limit.most { fail :limit_out_of_range(limit, given) }
}

pub fn best_offers(search: Search, graph: Graph, tariff: Tariff) -> List<Offer> {
  claim result.size <= search.most_routes and are_in_order(result)
  claim every offer in result { search.is_met_by(offer, tariff) }

  destination = graph.number_of(search.to)
  walk = Walk {
    search,
    graph,
    tariff,
    start: graph.number_of(search.from),
    destination,
    legs_left: graph.legs_to(destination, search.most_legs),
  }

  // Routes with few legs are quick to find, and usually rule out most of the rest.
  var shortlist = Shortlist.new(search.most_routes)
  for legs in 1..=search.most_legs { walk.offer_routes(legs, edit shortlist) }
  shortlist.offers
}

data Walk {
  search: read Search,
  graph: read Graph,
  tariff: Tariff,
  start: Size,
  destination: Size,
  legs_left: List<Size>,
}

// How far a path has got.
data Progress {
  station: Size,
  line: Size? = none,
  legs: Int = 0,
  meters: Int = 0,
  tally: Tally = Tally {},
}

// A station on the path that's being walked, and how many of its departures have been tried.
data Visit { progress: Progress, tried: Size = 0 }

// Offers the shortlist every route with exactly this many legs that could get onto it.
fn Walk.offer_routes(self, legs: Int, edit shortlist: Shortlist) {
  proved require every offer in shortlist.offers { @search.is_met_by(offer, @tariff) }
  claim every offer in shortlist.offers { @search.is_met_by(offer, @tariff) }
  claim shortlist.capacity == old shortlist.capacity

  // A path may be as long as the network, which is too deep for a recursion.
  var visits: List<Visit> = [Visit { progress: Progress { station: @start } }], path = List<Hop>()
  var is_visited = List.filled(@graph.departures.size, false)
  is_visited[@start] = true
  while not visits.is_empty() {
    edit visit = visits[visits.size - 1]
    step = @graph.departures[visit.progress.station].get(visit.tried) else {
      is_visited[visit.progress.station] = false
      visits.pop()
      path.pop()
      continue
    }

    visit.tried += 1
    if is_visited[step.to] { continue }
    progress = @advance(visit.progress, step, legs, shortlist) else continue
    path.push(step.hop)
    if step.to == @destination {
      @offer(@tariff.network.route_along(path), edit shortlist)
      path.pop()
    } else {
      is_visited[step.to] = true
      visits.push(Visit { progress })
    }
  }
}

// Takes a step, unless no route with that many legs that does so could get onto the shortlist.
fn Walk.advance(self, before: Progress, step: Step, legs: Int, shortlist: Shortlist) -> Progress? {
  from self, before

  legs_so_far = before.legs + if before.line == step.line { 0 } else { 1 }
  has_arrived = step.to == @destination
  if legs_so_far + @legs_left[step.line] > legs or (has_arrived and legs_so_far < legs) {
    return none
  }

  tally = try before.tally.after(step.hop, @tariff)
  amount = try if has_arrived { tally.amount() } else { tally.least_amount() }
  meters = before.meters + step.hop.meters
  if shortlist.rules_out(Score { amount, legs, meters }) { return none }
  Progress { station: step.to, line: step.line, legs: legs_so_far, meters, tally }
}

// Puts a route to the shortlist if it qualifies. That's checked here from scratch, so a slip in the
// walk can't lead to an offer that would be refused or priced differently.
fn Walk.offer(self, route: [Leg], edit shortlist: Shortlist) {
  proved require every offer in shortlist.offers { @search.is_met_by(offer, @tariff) }
  claim every offer in shortlist.offers { @search.is_met_by(offer, @tariff) }
  claim shortlist.capacity == old shortlist.capacity
  claim every offer: Offer {
    if (old shortlist).accounts_for(offer)
        or (offer.route == route and @search.is_met_by(offer, @tariff)) {
      shortlist.accounts_for(offer)
    }
  }

  if not @search.fits(route, @tariff.network) { return }
  statement = @tariff.statement_of(@search.trip_by(route)) else return
  offer = Offer { route, statement }
  prove every listed in shortlist.offers {
    listed == offer
      or (listed.route != offer.route
        and (listed.ranks_ahead_of(offer) or offer.ranks_ahead_of(listed)))
  } by {
    no_two_offers_tie(@search, @tariff, listed, offer)
  }

  shortlist.consider(offer)
}

fn Search.fits(self, route: [Leg], network: Network) -> Bool {
  claim result == @allows(route, network)

  1 <= route.size <= @most_legs
    and route[0].from == @from
    and route[route.size - 1].to == @to
    and route.all(leg => leg.direction is not none and not @avoided_lines.has(leg.line))
    and (every at in 1..route.size { route[at - 1].line != route[at].line })
    and network.hops_of(route) is some(hops)
    and is_one_way(hops, network)
}

proof fn no_two_offers_tie(search: Search, tariff: Tariff, first: Offer, second: Offer) {
  require search.is_met_by(first, tariff), search.is_met_by(second, tariff)
  claim first == second
    or (first.route != second.route
      and (first.ranks_ahead_of(second) or second.ranks_ahead_of(first)))

  if first.route != second.route and first.route.size == second.route.size {
    at = range_list(0, first.route.size).first_where(at => first.route[at] != second.route[at])
      else return
    prove every earlier in 0..at { first.route[earlier] == second.route[earlier] }
    prove first.route[at].from == second.route[at].from
  }
}
