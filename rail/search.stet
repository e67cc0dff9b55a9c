// Finds the routes that cost the company least, given an employee's passes.
//
// A route that reaches no station twice is a path through the graph, with a new leg wherever the
// line changes. The search walks those paths, and turns back from any that can no longer be among
// the best. One that arrives is priced as a quote would price it.

import time { Date }
import ./coverage { Coverage }
import ./fares { Fares }
import ./graph { Graph, Step }
import ./journey { Journey, Trip }
import ./network { Leg, Network }
import ./offer { Offer, Score, Shortlist }
import ./pricing { check_fares, price }
import ./problem { Limit, Problem }
import ./statement { Statement }
import ./tally { Tally, Tariff }

pub data Search {
  employee: Text,
  date: Date,
  from: Text,
  to: Text,
  most_legs: Int,
  most_routes: Int,
  avoided_lines: List<Text> = [],
}

pub fn Search.check(self, network: Network) fails Problem {
  if @employee.is_empty() { fail :empty_name(:employee) }
  if not network.has_station(@from) { fail :unknown_station(@from) }
  if not network.has_station(@to) { fail :unknown_station(@to) }
  if @from == @to { fail :destination_is_start(@to) }
  check_avoided_lines(@avoided_lines, network)
  check_limit(:legs, @most_legs)
  check_limit(:routes, @most_routes)
}

// A misspelled line would otherwise be offered to someone who meant to avoid it.
pub fn check_avoided_lines(lines: [Text], network: Network) fails Problem {
  for line in lines {
    if not network.has_line(line) { fail :unknown_line(line) }
  }
}

pub fn check_limit(limit: Limit, given: Int) fails Problem {
  if not 1 <= given <= limit.most { fail :limit_out_of_range(limit, given) }
}

pub fn best_offers(search: Search, graph: Graph, passes: [Coverage], fares: Fares) -> List<Offer> {
  destination = graph.number_of(search.to)
  walk = Walk {
    search,
    graph,
    tariff: Tariff { network: graph.network, fares, passes, date: search.date },
    start: graph.number_of(search.from),
    destination,
    legs_left: graph.legs_to(destination, search.most_legs),
  }

  // Routes with few legs are quick to find, and usually rule out most of the rest.
  var shortlist = Shortlist.new(search.most_routes)
  for legs in 1..=search.most_legs { walk.offer_routes(legs, edit shortlist) }
  shortlist.offers
}

data Walk {
  search: read Search,
  graph: read Graph,
  tariff: Tariff,
  start: Size,
  destination: Size,
  legs_left: List<Size>,
}

// How far a path has got.
data Progress {
  station: Size,
  line: Size? = none,
  legs: Int = 0,
  meters: Int = 0,
  tally: Tally = Tally {},
}

// A station on the path that's being walked, and how many of its departures have been tried.
data Visit { progress: Progress, tried: Size = 0 }

// Offers the shortlist every route with exactly this many legs that could get onto it.
fn Walk.offer_routes(self, legs: Int, edit shortlist: Shortlist) {
  // A path may be as long as the network, which is too deep for a recursion.
  var visits: List<Visit> = [Visit { progress: Progress { station: @start } }], path = List<Step>()
  var is_visited = List.filled(@graph.departures.size, false)
  is_visited[@start] = true
  while not visits.is_empty() {
    edit visit = visits[visits.size - 1]
    step = @graph.departures[visit.progress.station].get(visit.tried) else {
      is_visited[visit.progress.station] = false
      visits.pop()
      path.pop()
      continue
    }

    visit.tried += 1
    if is_visited[step.to] { continue }
    progress = @advance(visit.progress, step, legs, shortlist) else continue
    path.push(step)
    if step.to == @destination {
      if @offer_for(@graph.route_along(path)) is some(offer) { shortlist.consider(offer) }
      path.pop()
    } else {
      is_visited[step.to] = true
      visits.push(Visit { progress })
    }
  }
}

// Takes a step, unless no route with that many legs that does so could get onto the shortlist.
fn Walk.advance(self, before: Progress, step: Step, legs: Int, shortlist: Shortlist) -> Progress? {
  from self, before

  legs_so_far = before.legs + if before.line == step.line { 0 } else { 1 }
  has_arrived = step.to == @destination
  if legs_so_far + @legs_left[step.line] > legs or (has_arrived and legs_so_far < legs) {
    return none
  }

  tally = try before.tally.after(step.hop, @tariff)
  amount = try if has_arrived { tally.amount() } else { tally.least_amount() }
  meters = before.meters + step.hop.meters
  if shortlist.rules_out(Score { amount, legs, meters }) { return none }
  Progress { station: step.to, line: step.line, legs: legs_so_far, meters, tally }
}

// Returns none if a quote for the route would be refused.
fn Walk.offer_for(self, route: [Leg]) -> Offer? {
  Tariff { network, fares, passes, date } = @tariff
  trip = Trip { employee: @search.employee, date, route }
  journey = Journey.of(trip, network) catch _ { return none }
  check_fares(journey, fares) catch _ { return none }
  Offer { route, statement: Statement.of(journey, price(journey, passes, fares), network) }
}
