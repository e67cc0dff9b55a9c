// Finds the routes that cost the company least, given an employee's passes.
//
// A route that reaches no station twice is a path through the graph, with a new leg wherever the
// line changes. The search walks those paths, and turns back from any that can no longer be among
// the best. One that arrives is priced as a quote would price it.

part proofs/walk

import ./coverage { covered_sections, is_covered }
import ./graph { Graph, Step }
import ./journey { never_returns }
import ./network {
  Hop, Leg, SectionId, a_route_is_read_back, a_route_keeps_to_its_lines, total_meters,
}
import ./offer { Offer, Score, Shortlist, are_in_order }
import ./search { Search, no_two_offers_tie }
import ./tally { Tally, Tariff, a_tally_ends_at_the_price, no_part_rules_out_the_whole, reckon }

pub fn best_offers(search: Search, graph: Graph, tariff: Tariff) -> List<Offer> {
  proved require graph.is_of(tariff.network, search.avoided_lines)
  proved require tariff.date == search.date and search.from != search.to
  claim result.size <= search.most_routes and are_in_order(result)
  claim every offer in result { search.is_met_by(offer, tariff) }
  claim every other: Offer {
    if search.is_met_by(other, tariff) and not result.has(other) {
      result.size == search.most_routes and every offer in result { offer.ranks_ahead_of(other) }
    }
  }

  destination = graph.number_of(search.to)
  walk = Walk {
    search,
    graph,
    tariff,
    covered: covered_sections(tariff.date, tariff.passes),
    start: graph.number_of(search.from),
    destination,
    legs_left: graph.legs_to(destination, search.most_legs),
  }

  // Routes with few legs are quick to find, and usually rule out most of the rest.
  var shortlist = Shortlist.new(search.most_routes)
  for legs in 1..search.most_legs + 1 {
    invariant every offer: Offer {
      if search.is_met_by(offer, tariff) and offer.route.size < legs {
        shortlist.accounts_for(offer)
      }
    }

    walk.offer_routes(legs, edit shortlist)
  }

  shortlist.offers
}

data Walk {
  search: read Search,
  graph: read Graph,
  tariff: Tariff,
  covered: List<SectionId>,
  start: Size,
  destination: Size,
  legs_left: List<Size>,
}

// How far a path has got.
data Progress {
  station: Size,
  line: Size? = none,
  legs: Int = 0,
  meters: Int = 0,
  tally: Tally = Tally {},
  path: ProofOnly<List<Hop>> = proof_only([]),
}

// A station on the path that's being walked, and how many of its departures have been tried.
data Visit { progress: Progress, tried: Size = 0 }

// Offers the shortlist every route with exactly this many legs that could get onto it.
fn Walk.offer_routes(self, legs: Int, edit shortlist: Shortlist) {
  proved require @is_sound()
  proved require every offer in shortlist.offers { @search.is_met_by(offer, @tariff) }
  claim every offer in shortlist.offers { @search.is_met_by(offer, @tariff) }
  claim shortlist.capacity == old shortlist.capacity
  claim every offer: Offer {
    if (old shortlist).accounts_for(offer)
        or (offer.route.size == legs and @search.is_met_by(offer, @tariff)) {
      shortlist.accounts_for(offer)
    }
  }

  // A path may be as long as the network, which is too deep for a recursion.
  var visits: List<Visit> = [Visit { progress: Progress { station: @start } }], path = List<Hop>()
  var is_visited = List.filled(@graph.departures.size, false)
  is_visited[@start] = true
  prove @agrees_with(visits[0].progress)
  prove every offer: Offer {
    if @leads_to([], offer, legs) { @has_yet_to_try(visits[0], offer, legs) }
  } by {
    some_departure_goes_on(self, visits[0].progress, offer, legs)
  }

  while visits.last() is some(visit) {
    invariant visits.is_empty() or path.size == visits.size - 1
    invariant every at, each in visits {
      each.progress.path == path[..at] and @agrees_with(each.progress)
    }

    invariant every station, is_marked in is_visited {
      if is_marked {
        any each in visits { each.progress.station == station }
      }
    }

    invariant every offer in shortlist.offers { @search.is_met_by(offer, @tariff) }
    invariant every offer: Offer {
      if (old shortlist).accounts_for(offer) { shortlist.accounts_for(offer) }
    }

    invariant every offer: Offer {
      if @leads_to([], offer, legs) {
        shortlist.accounts_for(offer) or any each in visits { @has_yet_to_try(each, offer, legs) }
      }
    }

    step = @graph.departures[visit.progress.station].get(visit.tried) else {
      is_visited[visit.progress.station] = false
      visits.pop()
      path.pop()
      continue
    }

    prove @graph.steps.has(step)
      and step.from == visit.progress.station
      and visit.progress.path == path
    prove every offer: Offer {
      if is_visited.get(step.to) == true { not @leads_to(path + [step.hop], offer, legs) }
    } by {
      if visits.first_where(each => each.progress.station == step.to) is some(earlier) {
        no_offer_comes_back(self, earlier.progress, path, step, offer, legs)
      }
    }

    next = if is_visited[step.to] { none } else { @advance(visit.progress, step, legs, shortlist) }
    visits[visits.size - 1].tried += 1
    progress = next else continue
    path.push(step.hop)
    if step.to == @destination {
      @offer(@tariff.network.route_along(path), edit shortlist)
      path.pop()
    } else {
      is_visited[step.to] = true
      visits.push(Visit { progress })
    }
  }
}

// Takes a step, unless no route with that many legs that does so could get onto the shortlist.
fn Walk.advance(self, before: Progress, step: Step, legs: Int, shortlist: Shortlist) -> Progress? {
  from self, before
  proved require @is_sound() and @agrees_with(before)
  proved require @graph.steps.has(step) and step.from == before.station
  spec path = before.path + [step.hop]
  claim if result is some(next) {
    next.path == path and next.station == step.to and @agrees_with(next)
  }

  claim every offer: Offer {
    if @leads_to(path, offer, legs) {
      match result {
        none => shortlist.accounts_for(offer)
        some(next) => if step.to == @destination {
          offer.route == @tariff.network.legs_along(path) and @search.is_met_by(offer, @tariff)
        } else {
          @has_yet_to_try(Visit { progress: next }, offer, legs)
        }
      }
    }
  }

  legs_so_far = before.legs + if before.line == step.line { 0 } else { 1 }
  prove legs_so_far == @tariff.network.legs_along(path).size
  prove reckon(path, @tariff) == before.tally.exact().after(step.hop, @tariff)
  prove every offer: Offer {
    if @leads_to(path, offer, legs) { @is_bounded_by(path, step, offer, legs) }
  } by {
    a_step_bounds_its_offers(self, before.path, step, offer, legs)
  }

  has_arrived = step.to == @destination
  if legs_so_far + @legs_left[step.line] > legs or (has_arrived and legs_so_far < legs) {
    return none
  }

  tally = try before.tally.after(step.hop, @covered.has(step.hop.section), @tariff)
  amount = try if has_arrived { tally.amount() } else { tally.least_amount() }
  meters = before.meters + step.hop.meters
  if shortlist.rules_out(Score { amount, legs, meters }) { return none }
  next = Progress {
    station: step.to,
    line: step.line,
    legs: legs_so_far,
    meters,
    tally,
    path: proof_only(path),
  }

  prove @agrees_with(next)
  prove every offer: Offer {
    if not has_arrived and @leads_to(path, offer, legs) {
      @has_yet_to_try(Visit { progress: next }, offer, legs)
    }
  } by {
    some_departure_goes_on(self, next, offer, legs)
  }

  next
}

// Puts a route to the shortlist if it qualifies. That's checked here from scratch, so a slip in the
// walk can't lead to an offer that would be refused or priced differently.
fn Walk.offer(self, route: [Leg], edit shortlist: Shortlist) {
  proved require every offer in shortlist.offers { @search.is_met_by(offer, @tariff) }
  claim every offer in shortlist.offers { @search.is_met_by(offer, @tariff) }
  claim shortlist.capacity == old shortlist.capacity
  claim every offer: Offer {
    if (old shortlist).accounts_for(offer)
        or (offer.route == route and @search.is_met_by(offer, @tariff)) {
      shortlist.accounts_for(offer)
    }
  }

  if not @search.fits(route, @tariff.network) { return }
  statement = @tariff.statement_of(@search.trip_by(route)) else return
  offer = Offer { route, statement }
  prove every listed in shortlist.offers {
    listed == offer
      or (listed.route != offer.route
        and (listed.ranks_ahead_of(offer) or offer.ranks_ahead_of(listed)))
  } by {
    no_two_offers_tie(@search, @tariff, listed, offer)
  }

  shortlist.consider(offer)
}
