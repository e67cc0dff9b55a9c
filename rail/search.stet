// What a search asks for, when it's refused, and which routes qualify.

import time { Date }
import ./journey { Trip, is_one_way, never_returns }
import ./network { Leg, Network }
import ./offer { Offer }
import ./problem { Limit, Problem }
import ./tariff { Tariff }

pub data Search {
  employee: Text,
  date: Date,
  from: Text,
  to: Text,
  most_legs: Int,
  most_routes: Int,
  avoided_lines: List<Text> = [],
}

pub spec fn Search.is_valid_on(self, network: Network) -> Bool {
  @employee != ""
    and network.has_station(@from)
    and network.has_station(@to)
    and @from != @to
    and (every line in @avoided_lines { network.has_line(line) })
    and 1 <= @most_legs <= 4
    and 1 <= @most_routes <= 20
}

// The route meets every condition of the search, apart from having fares.
pub spec fn Search.allows(self, route: [Leg], network: Network) -> Bool {
  1 <= route.size <= @most_legs
    and route[0].from == @from
    and route[route.size - 1].to == @to
    and (every leg in route {
      leg.direction is not none and not @avoided_lines.has(leg.line)
    })
    and (every at in 1..route.size { route[at - 1].line != route[at].line })
    and network.hops_of(route) is some(hops)
    and never_returns(hops, network)
}

// The offer's route is allowed and has fares, and the offer has that route's statement.
pub spec fn Search.is_met_by(self, offer: Offer, tariff: Tariff) -> Bool {
  @allows(offer.route, tariff.network)
    and tariff.statement_of(@trip_by(offer.route)) == offer.statement
}

pub fn Search.trip_by(self, route: [Leg]) -> Trip {
  Trip { employee: @employee, date: @date, route }
}

pub fn Search.check(self, network: Network) fails Problem {
  claim succeeds == @is_valid_on(network)
  claim (fails :empty_name(_)) == (@employee == "")

  if @employee.is_empty() { fail :empty_name(:employee) }
  if not network.has_station(@from) { fail :unknown_station(@from) }
  if not network.has_station(@to) { fail :unknown_station(@to) }
  if @from == @to { fail :destination_is_start(@to) }
  check_avoided_lines(@avoided_lines, network)
  check_limit(:legs, @most_legs)
  check_limit(:routes, @most_routes)
}

// A misspelled line would otherwise be offered to someone who meant to avoid it.
pub fn check_avoided_lines(lines: [Text], network: Network) fails Problem {
  for line in lines {
    if not network.has_line(line) { fail :unknown_line(line) }
  }
}

pub fn check_limit(limit: Limit, given: Int) fails Problem {
  if not 1 <= given <= limit.most { fail :limit_out_of_range(limit, given) }
}

pub fn Search.fits(self, route: [Leg], network: Network) -> Bool {
  claim result == @allows(route, network)

  1 <= route.size <= @most_legs
    and route[0].from == @from
    and route[route.size - 1].to == @to
    and route.all(leg => leg.direction is not none and not @avoided_lines.has(leg.line))
    and (every at in 1..route.size { route[at - 1].line != route[at].line })
    and network.hops_of(route) is some(hops)
    and is_one_way(hops, network)
}

pub proof fn no_two_offers_tie(search: Search, tariff: Tariff, first: Offer, second: Offer) {
  require search.is_met_by(first, tariff), search.is_met_by(second, tariff)
  claim first == second
    or (first.route != second.route
      and (first.ranks_ahead_of(second) or second.ranks_ahead_of(first)))

  if first.route != second.route and first.route.size == second.route.size {
    at = range_list(0, first.route.size).first_where(at => first.route[at] != second.route[at])
      else return
    prove every earlier in 0..at { first.route[earlier] == second.route[earlier] }
    prove first.route[at].from == second.route[at].from
  }
}
