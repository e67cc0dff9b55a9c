// Finds the routes that cost the company least, given an employee's passes.
//
// A route that reaches no station twice is a path through the graph, with a new leg wherever the
// line changes. The search walks those paths, and prices each that arrives as a quote would.

import time { Date }
import ./coverage { Coverage }
import ./fares { Fares }
import ./graph { Graph, Step }
import ./journey { Journey, Trip }
import ./network { Leg, Network }
import ./offer { Offer, Shortlist }
import ./pricing { check_fares, price }
import ./problem { Limit, Problem }
import ./statement { Statement }

pub data Search {
  employee: Text,
  date: Date,
  from: Text,
  to: Text,
  most_legs: Int,
  most_routes: Int,
  avoided_lines: List<Text> = [],
}

pub fn Search.check(self, network: Network) fails Problem {
  if @employee.is_empty() { fail :empty_name(:employee) }
  if not network.has_station(@from) { fail :unknown_station(@from) }
  if not network.has_station(@to) { fail :unknown_station(@to) }
  if @from == @to { fail :destination_is_start(@to) }
  check_avoided_lines(@avoided_lines, network)
  check_limit(:legs, @most_legs)
  check_limit(:routes, @most_routes)
}

// A misspelled line would otherwise be offered to someone who meant to avoid it.
pub fn check_avoided_lines(lines: [Text], network: Network) fails Problem {
  for line in lines {
    if not network.has_line(line) { fail :unknown_line(line) }
  }
}

pub fn check_limit(limit: Limit, given: Int) fails Problem {
  if not 1 <= given <= limit.most { fail :limit_out_of_range(limit, given) }
}

// A station on the path that's being walked, and how many of its departures have been tried.
data Visit { station: Size, legs: Size, tried: Size = 0 }

pub fn best_offers(search: Search, graph: Graph, passes: [Coverage], fares: Fares) -> List<Offer> {
  (start, destination) = (graph.number_of(search.from), graph.number_of(search.to))
  legs_left = graph.legs_to(destination, search.most_legs)
  var shortlist = Shortlist.new(search.most_routes)

  // A path may be as long as the network, which is too deep for a recursion.
  var visits: List<Visit> = [Visit { station: start, legs: 0 }], path = List<Step>()
  var is_visited = List.filled(graph.departures.size, false)
  is_visited[start] = true
  while visits.last() is some(visit) {
    step = graph.departures[visit.station].get(visit.tried) else {
      is_visited[visit.station] = false
      visits.pop()
      path.pop()
      continue
    }

    legs = visit.legs + if path.last()?.line == step.line { 0 } else { 1 }
    visits[visits.size - 1].tried += 1
    if is_visited[step.to] or legs + legs_left[step.line] > search.most_legs { continue }
    path.push(step)
    if step.to == destination {
      offer = search.offer_for(graph.route_along(path), graph.network, passes, fares)
      if offer is some(found) { shortlist.consider(found) }
      path.pop()
    } else {
      is_visited[step.to] = true
      visits.push(Visit { station: step.to, legs })
    }
  }

  shortlist.offers
}

// Returns none if a quote for the route would be refused.
fn Search.offer_for(
  self,
  route: [Leg],
  network: Network,
  passes: [Coverage],
  fares: Fares,
) -> Offer? {
  journey = Journey.of(Trip { employee: @employee, date: @date, route }, network) catch _ {
    return none
  }

  check_fares(journey, fares) catch _ { return none }
  Offer { route, statement: Statement.of(journey, price(journey, passes, fares), network) }
}
