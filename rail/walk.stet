// Finds the routes that cost the company least, given an employee's passes.
//
// A route that reaches no station twice is a path through the graph, with a new leg wherever the
// line changes. The search walks those paths, and turns back from any that can no longer be among
// the best. One that arrives is priced as a quote would price it.

import ./graph { Graph, Step }
import ./network { Hop, Leg }
import ./offer { Offer, Score, Shortlist, are_in_order }
import ./search { Search, no_two_offers_tie }
import ./tally { Tally, Tariff }

pub fn best_offers(search: Search, graph: Graph, tariff: Tariff) -> List<Offer> {
  claim result.size <= search.most_routes and are_in_order(result)
  claim every offer in result { search.is_met_by(offer, tariff) }

  destination = graph.number_of(search.to)
  walk = Walk {
    search,
    graph,
    tariff,
    start: graph.number_of(search.from),
    destination,
    legs_left: graph.legs_to(destination, search.most_legs),
  }

  // Routes with few legs are quick to find, and usually rule out most of the rest.
  var shortlist = Shortlist.new(search.most_routes)
  for legs in 1..=search.most_legs { walk.offer_routes(legs, edit shortlist) }
  shortlist.offers
}

data Walk {
  search: read Search,
  graph: read Graph,
  tariff: Tariff,
  start: Size,
  destination: Size,
  legs_left: List<Size>,
}

// How far a path has got.
data Progress {
  station: Size,
  line: Size? = none,
  legs: Int = 0,
  meters: Int = 0,
  tally: Tally = Tally {},
}

// A station on the path that's being walked, and how many of its departures have been tried.
data Visit { progress: Progress, tried: Size = 0 }

// Offers the shortlist every route with exactly this many legs that could get onto it.
fn Walk.offer_routes(self, legs: Int, edit shortlist: Shortlist) {
  proved require every offer in shortlist.offers { @search.is_met_by(offer, @tariff) }
  claim every offer in shortlist.offers { @search.is_met_by(offer, @tariff) }
  claim shortlist.capacity == old shortlist.capacity

  // A path may be as long as the network, which is too deep for a recursion.
  var visits: List<Visit> = [Visit { progress: Progress { station: @start } }], path = List<Hop>()
  var is_visited = List.filled(@graph.departures.size, false)
  is_visited[@start] = true
  while not visits.is_empty() {
    edit visit = visits[visits.size - 1]
    step = @graph.departures[visit.progress.station].get(visit.tried) else {
      is_visited[visit.progress.station] = false
      visits.pop()
      path.pop()
      continue
    }

    visit.tried += 1
    if is_visited[step.to] { continue }
    progress = @advance(visit.progress, step, legs, shortlist) else continue
    path.push(step.hop)
    if step.to == @destination {
      @offer(@tariff.network.route_along(path), edit shortlist)
      path.pop()
    } else {
      is_visited[step.to] = true
      visits.push(Visit { progress })
    }
  }
}

// Takes a step, unless no route with that many legs that does so could get onto the shortlist.
fn Walk.advance(self, before: Progress, step: Step, legs: Int, shortlist: Shortlist) -> Progress? {
  from self, before

  legs_so_far = before.legs + if before.line == step.line { 0 } else { 1 }
  has_arrived = step.to == @destination
  if legs_so_far + @legs_left[step.line] > legs or (has_arrived and legs_so_far < legs) {
    return none
  }

  tally = try before.tally.after(step.hop, @tariff)
  amount = try if has_arrived { tally.amount() } else { tally.least_amount() }
  meters = before.meters + step.hop.meters
  if shortlist.rules_out(Score { amount, legs, meters }) { return none }
  Progress { station: step.to, line: step.line, legs: legs_so_far, meters, tally }
}

// Puts a route to the shortlist if it qualifies. That's checked here from scratch, so a slip in the
// walk can't lead to an offer that would be refused or priced differently.
fn Walk.offer(self, route: [Leg], edit shortlist: Shortlist) {
  proved require every offer in shortlist.offers { @search.is_met_by(offer, @tariff) }
  claim every offer in shortlist.offers { @search.is_met_by(offer, @tariff) }
  claim shortlist.capacity == old shortlist.capacity
  claim every offer: Offer {
    if (old shortlist).accounts_for(offer)
        or (offer.route == route and @search.is_met_by(offer, @tariff)) {
      shortlist.accounts_for(offer)
    }
  }

  if not @search.fits(route, @tariff.network) { return }
  statement = @tariff.statement_of(@search.trip_by(route)) else return
  offer = Offer { route, statement }
  prove every listed in shortlist.offers {
    listed == offer
      or (listed.route != offer.route
        and (listed.ranks_ahead_of(offer) or offer.ranks_ahead_of(listed)))
  } by {
    no_two_offers_tie(@search, @tariff, listed, offer)
  }

  shortlist.consider(offer)
}
