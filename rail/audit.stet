// Finds the claims that could have taken a cheaper route.

import time { Date }
import ./account { Account }
import ./fares { Fares }
import ./graph { Graph }
import ./journey { Journey }
import ./network { Network }
import ./offer { Offer }
import ./pricing { price }
import ./problem { Problem }
import ./search { Search, check_avoided_lines, check_limit }
import ./tally { Tariff }
import ./walk { best_offers }

// The limit on legs and the avoided lines apply to the routes that are offered, and not to claims.
pub data Audit {
  employee: Text,
  first_day: Date,
  last_day: Date,
  most_legs: Int,
  avoided_lines: List<Text> = [],
}

// A claim, its present amount in yen, and the best route between its ends, which costs less.
pub data Finding { claim_id: Text, amount: Int, cheaper: Offer }

pub fn Audit.check(self, network: Network) fails Problem {
  if @employee.is_empty() { fail :empty_name(:employee) }
  check_avoided_lines(@avoided_lines, network)
  check_limit(:legs, @most_legs)
  if @last_day < @first_day { fail :audit_ends_before_start(@first_day, @last_day) }
}

pub fn Audit.findings(self, account: Account, network: Network, fares: Fares) -> List<Finding> {
  graph = Graph.of(network, @avoided_lines)
  var findings = List<Finding>()
  for claim_id, journey in account.claims {
    search = @search_for(journey, network)
    if not @first_day <= journey.date <= @last_day or search.from == search.to { continue }
    amount = price(journey, account.passes, fares).amount
    tariff = Tariff { network, fares, passes: account.passes, date: journey.date }
    if best_offers(search, graph, tariff).first() is some(best) and best.statement.amount < amount {
      findings.push(Finding { claim_id, amount, cheaper: best })
    }
  }

  findings.sort_by(finding => finding.claim_id[..])
  findings
}

// The search for the best route on a journey's date, between its first and last stations.
fn Audit.search_for(self, journey: Journey, network: Network) -> Search {
  Search {
    employee: @employee,
    date: journey.date,
    from: journey.first_station(network),
    to: journey.last_station(network),
    most_legs: @most_legs,
    most_routes: 1,
    avoided_lines: @avoided_lines,
  }
}
