// Finds the claims that could have taken a cheaper route.

import time { Date }
import ./account { Account }
import ./fares { Fares }
import ./graph { Graph }
import ./journey { Journey }
import ./network { Network }
import ./offer { Offer }
import ./pricing { amount_for, price }
import ./problem { Problem }
import ./search { Search, check_avoided_lines, check_limit }
import ./tariff { Tariff }
import ./walk { best_offers }

// The limit on legs and the avoided lines apply to the routes that are offered, and not to claims.
pub data Audit {
  employee: Text,
  first_day: Date,
  last_day: Date,
  most_legs: Int,
  avoided_lines: List<Text> = [],
}

// A claim, its present amount in yen, and the best route between its ends, which costs less.
pub data Finding { claim_id: Text, amount: Int, cheaper: Offer }

pub spec fn Audit.is_valid_on(self, network: Network) -> Bool {
  @employee != ""
    and (every line in @avoided_lines { network.has_line(line) })
    and 1 <= @most_legs <= 4
    and @first_day <= @last_day
}

pub spec fn are_in_order_of_id(findings: [Finding]) -> Bool {
  every later, finding in findings {
    every earlier in 0..later { findings[earlier].claim_id < finding.claim_id }
  }
}

// The offer qualifies for the claim's date and ends, and the claim is within the audit's days.
pub spec fn Audit.could_replace(
  self,
  journey: Journey,
  offer: Offer,
  account: Account,
  network: Network,
  fares: Fares,
) -> Bool {
  tariff = Tariff { network, fares, passes: account.passes, date: journey.date }
  @search_for(journey, network) is some(search) and search.is_met_by(offer, tariff)
}

pub fn Audit.check(self, network: Network) fails Problem {
  claim succeeds == @is_valid_on(network)
  claim (fails :empty_name(_)) == (@employee == "")

  if @employee.is_empty() { fail :empty_name(:employee) }
  check_avoided_lines(@avoided_lines, network)
  check_limit(:legs, @most_legs)
  if @last_day < @first_day { fail :audit_ends_before_start(@first_day, @last_day) }
}

pub fn Audit.findings(self, account: Account, network: Network, fares: Fares) -> List<Finding> {
  claim are_in_order_of_id(result)
  claim every finding in result { @rightly_lists(finding, account, network, fares) }
  claim every id, journey in account.claims {
    every offer: Offer {
      if @could_replace(journey, offer, account, network, fares)
          and offer.statement.amount < amount_for(journey, account.passes, fares) {
        any finding in result { finding.claim_id == id }
      }
    }
  }

  graph = Graph.of(network, @avoided_lines)
  var findings = List<Finding>()
  for claim_id, journey in account.claims {
    invariant every finding in findings { @rightly_lists(finding, account, network, fares) }
    invariant every finding in findings { not _rest.has(finding.claim_id) }
    invariant every later, finding in findings {
      every earlier in 0..later { findings[earlier].claim_id != finding.claim_id }
    }

    best = @best_for(journey, account, graph, network, fares) else continue
    amount = price(journey, account.passes, fares).amount
    if best.statement.amount < amount { findings.push(Finding { claim_id, amount, cheaper: best }) }
  }

  findings.sort_by(finding => finding.claim_id[..])
  findings
}

pub spec fn Audit.rightly_lists(
  self,
  finding: Finding,
  account: Account,
  network: Network,
  fares: Fares,
) -> Bool {
  opaque
  account.claims.get(finding.claim_id) is some(journey)
    and amount_for(journey, account.passes, fares) == finding.amount
    and finding.cheaper.statement.amount < finding.amount
    and @is_best_for(journey, finding.cheaper, account, network, fares)
}

pub spec fn Audit.is_best_for(
  self,
  journey: Journey,
  best: Offer,
  account: Account,
  network: Network,
  fares: Fares,
) -> Bool {
  @could_replace(journey, best, account, network, fares) and every other: Offer {
    if other != best and @could_replace(journey, other, account, network, fares) {
      best.ranks_ahead_of(other)
    }
  }
}

fn Audit.best_for(
  self,
  journey: Journey,
  account: Account,
  graph: Graph,
  network: Network,
  fares: Fares,
) -> Offer? {
  proved require graph.is_of(network, @avoided_lines)
  claim if result is some(best) { @is_best_for(journey, best, account, network, fares) }
  claim every offer: Offer {
    if @could_replace(journey, offer, account, network, fares) {
      result is some(best) and best.statement.amount <= offer.statement.amount
    }
  }

  tariff = Tariff { network, fares, passes: account.passes, date: journey.date }
  best_offers(try @search_for(journey, network), graph, tariff).first()
}

// Returns the search for a journey's best route, or none if the audit passes over the journey.
pub fn Audit.search_for(self, journey: Journey, network: Network) -> Search? {
  spec is_a_round_trip = journey.first_station(network) == journey.last_station(network)
  claim (result is none)
    == (journey.date < @first_day or @last_day < journey.date or is_a_round_trip)
  claim if result is some(search) {
    search.employee == @employee
      and search.date == journey.date
      and search.from == journey.first_station(network)
      and search.to == journey.last_station(network)
      and search.most_legs == @most_legs
      and search.avoided_lines == @avoided_lines
  }

  (from, to) = (journey.first_station(network), journey.last_station(network))
  if not @first_day <= journey.date <= @last_day or from == to { return none }
  Search {
    employee: @employee,
    date: journey.date,
    from,
    to,
    most_legs: @most_legs,
    most_routes: 1,
    avoided_lines: @avoided_lines,
  }
}
