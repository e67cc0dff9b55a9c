// A register of employees' rail passes, which deducts the stretches that they cover from business
// trips.
//
// Each call that changes a pass or a fare returns the claims whose amounts it changed, in order of
// employee and claim id.

import time { Date }
import ./rail/account { Account, Change, is_in_order, names_no_claim_twice, sort_changes }
import ./rail/audit { Audit, Finding, are_in_order_of_id }
import ./rail/coverage { Coverage, Pass, are_passes_of, includes, is_covered, without_pass }
import ./rail/fares { FareTable, Fares }
import ./rail/graph { Graph }
import ./rail/journey { Journey, Trip }
import ./rail/network { Line, Network, SectionId, are_valid_lines, total_meters }
import ./rail/offer { Offer, are_in_order }
import ./rail/pricing {
  amount_for, check_fares, has_fares, is_fully_covered, is_fully_uncovered, price,
}
import ./rail/problem { Problem }
import ./rail/revision { Revision }
import ./rail/search { Search }
import ./rail/statement { Statement }
import ./rail/tariff { Tariff }
import ./rail/walk { best_offers }

pub type Register { network: Network, fares: Fares, accounts: Map<Text, Account> }
  // Every claim can be priced.
  claim can_price_all(@accounts, @fares)
  // Each pass is kept under its holder, and covers just its own route.
  claim every employee, account in @accounts { are_passes_of(account.passes, employee, @network) }
  // Nothing is stored under an empty name or id. The network claims the same of its lines.
  claim every employee, account in @accounts { employee != "" and account.has_no_empty_id() }
  claim @fares.has_no_empty_operator()
  // The network is fixed for the life of a register.
  claim every method { identical(@network, old @network) }

spec fn can_price_all(accounts: Map<Text, Account>, fares: Fares) -> Bool {
  every _, account in accounts {
    every _, journey in account.claims { has_fares(journey, fares) }
  }
}

spec fn Register.has_pass(self, pass: Pass) -> Bool {
  @accounts.get(pass.employee) is some(account) and includes(account.passes, pass)
}

// The employee has a pass that's valid on that date, and whose own route passes over the section.
spec fn Register.covers(self, employee: Str, date: Date, section: SectionId) -> Bool {
  any pass: Pass {
    @has_pass(pass)
      and pass.employee == employee
      and pass.first_day <= date <= pass.last_day
      and @network.is_on_route(section, pass.route)
  }
}

spec fn Register.covers_all_of(self, trip: Trip) -> Bool {
  every section: SectionId {
    if @network.is_on_route(section, trip.route) { @covers(trip.employee, trip.date, section) }
  }
}

spec fn Register.covers_some_of(self, trip: Trip) -> Bool {
  any section: SectionId {
    @network.is_on_route(section, trip.route) and @covers(trip.employee, trip.date, section)
  }
}

spec fn Register.has_pass_for_line(self, employee: Str, line: Str) -> Bool {
  any pass: Pass {
    @has_pass(pass) and pass.employee == employee and any leg in pass.route { leg.line == line }
  }
}

spec fn Register.has_same_claims(self, other: Register) -> Bool {
  every employee: Text, id: Text { identical(@filed(employee, id), other.filed(employee, id)) }
}

// What a claim is worth, which is the amount on its statement.
spec fn Register.amount(self, employee: Str, id: Str) -> Int? {
  amount_in(@accounts, @fares, employee, id)
}

spec fn amount_in(accounts: Map<Text, Account>, fares: Fares, employee: Str, id: Str) -> Int? {
  account = try accounts.get(employee)
  amount_for(try account.claims.get(id), account.passes, fares)
}

// The two have the same fares and passes, and every other claim has the same trip and amount.
spec fn Register.matches_except_claim(self, other: Register, claimant: Str, claim_id: Str) -> Bool {
  identical(@fares, other.fares)
    and (every pass: Pass { @has_pass(pass) == other.has_pass(pass) })
    and every employee: Text, id: Text {
      if employee != claimant or id != claim_id {
        identical(@filed(employee, id), other.filed(employee, id))
          and @amount(employee, id) == other.amount(employee, id)
      }
    }
}

// The changes name exactly the claims whose amounts differ between the two registers. Payroll
// settles each one, so none may be listed twice.
spec fn is_report(changes: [Change], before: Register, after: Register) -> Bool {
  names_no_claim_twice(changes)
    and is_in_order(changes)
    and (every change in changes {
      change.old_amount != change.new_amount
        and before.amount(change.employee, change.claim_id) == change.old_amount
        and after.amount(change.employee, change.claim_id) == change.new_amount
    })
    and every employee: Text, id: Text {
      before.amount(employee, id) == after.amount(employee, id)
        or any change in changes { change.employee == employee and change.claim_id == id }
    }
}

// The search allows the offer's route, and a quote for it would give the offer's statement.
spec fn Register.qualifies(self, offer: Offer, search: Search) -> Bool {
  search.is_met_by(offer, @tariff_for(search.employee, search.date))
}

// The audit covers the claim, and the offer qualifies for that claim's date and its two ends.
spec fn Register.could_replace(self, id: Str, offer: Offer, audit: Audit) -> Bool {
  @filed(audit.employee, id) is some(journey)
    and audit.search_for(journey, @network) is some(search)
    and @qualifies(offer, search)
}

// Starts a register that has no fares, passes or claims.
export fn Register.new(lines: [Line]) -> Register fails Problem {
  claim succeeds == are_valid_lines(lines)
  claim (fails :empty_name(_)) == any line in lines { not line.has_no_empty_name() }
  claim if succeeds {
    result.network.is_made_of(lines) and result.accounts.is_empty()
  }

  claim if succeeds {
    every table: FareTable { not result.fares.has(table) }
  }

  Register { network: Network.new(lines), fares: Fares.new(), accounts: Map() }
}

// Adds a fare table, or replaces the one that has the same operator and first day.
export fn Register.put_fares(edit self, table: FareTable) -> List<Change> fails Problem {
  claim if fails { identical(self, old self) } else { is_report(result, old self, self) }
  claim succeeds
    == (@network.has_operator(table.operator)
      and (old @fares).with_table(table) returns fares
      and can_price_all(@accounts, fares))

  // The table is stored, and nothing else changes.
  claim if succeeds { @fares.has(table) }
  claim @fares.matches_except(old @fares, table.operator, table.first_day)
  claim identical(@accounts, old @accounts)

  // A misspelled operator would otherwise look like a fare change that affects nobody.
  if not @network.has_operator(table.operator) { fail :unknown_operator(table.operator) }
  revised = @fares.with_table(table)
  @replace_fares(Revision { operator: table.operator, first_day: table.first_day, fares: revised })
}

export fn Register.remove_fares(edit self, operator: Str, first_day: Date) -> List<Change>
    fails Problem {
  claim if fails { identical(self, old self) } else { is_report(result, old self, self) }
  claim succeeds
    == ((old @fares).without_table(operator, first_day) returns fares
      and can_price_all(@accounts, fares))

  // The table is gone, and nothing else changes.
  claim if succeeds { not @fares.has_table_from(operator, first_day) }
  claim @fares.matches_except(old @fares, operator, first_day)
  claim identical(@accounts, old @accounts)

  @replace_fares(Revision { operator, first_day, fares: @fares.without_table(operator, first_day) })
}

fn Register.replace_fares(edit self, take revision: Revision) -> List<Change> fails Problem {
  proved require revision.is_of(@fares) and revision.fares.has_no_empty_operator()
  claim if fails { identical(self, old self) } else { is_report(result, old self, self) }
  claim succeeds == can_price_all(@accounts, revision.fares)
  claim if succeeds { identical(@fares, revision.fares) }
  claim identical(@accounts, old @accounts)

  var changes = List<Change>()
  for employee, account in @accounts {
    invariant names_no_claim_twice(changes)
    invariant every change in changes { not _rest.has(change.employee) }

    // For the employees that are done, no changed claim has been missed.
    invariant every other: Text, id: Text {
      _rest.has(other)
        or @amount(other, id) == amount_in(@accounts, revision.fares, other, id)
        or any change in changes { change.employee == other and change.claim_id == id }
    }

    changes.append(revision.changes(employee, account, @fares))
  }

  @fares = revision.fares
  sort_changes(edit changes)
  changes
}

// Adds a pass, or replaces the employee's pass that has the same id.
export fn Register.put_pass(edit self, pass: Pass) -> List<Change> fails Problem {
  claim if fails { identical(self, old self) } else { is_report(result, old self, self) }
  claim if succeeds {
    every change in result { change.employee == pass.employee }
  }

  spec is_named = pass.employee != "" and pass.id != ""
  claim (fails :empty_name(_)) == (not is_named)
  claim succeeds
    == (is_named and pass.first_day <= pass.last_day and @network.is_valid_route(pass.route))

  // It's now the only pass under its employee and id, and nothing else changes.
  claim every other: Pass {
    is_replaced = succeeds and other.employee == pass.employee and other.id == pass.id
    @has_pass(other) == if is_replaced { other == pass } else { (old self).has_pass(other) }
  }

  claim identical(@fares, old @fares) and @has_same_claims(old self)

  if pass.employee.is_empty() { fail :empty_name(:employee) }
  if pass.id.is_empty() { fail :empty_name(:pass_id) }
  coverage = Coverage.of(pass, @network)
  var passes = without_pass(@passes_of(pass.employee), pass.id)
  passes.push(coverage)
  @replace_passes(pass.employee, passes)
}

export fn Register.remove_pass(edit self, employee: Str, id: Str) -> List<Change> fails Problem {
  claim if fails { identical(self, old self) } else { is_report(result, old self, self) }
  claim if succeeds {
    every change in result { change.employee == employee }
  }

  claim succeeds == any pass: Pass {
    (old self).has_pass(pass) and pass.employee == employee and pass.id == id
  }

  // The pass is gone, and nothing else changes.
  claim every pass: Pass {
    @has_pass(pass)
      == ((old self).has_pass(pass) and not (pass.employee == employee and pass.id == id))
  }

  claim identical(@fares, old @fares) and @has_same_claims(old self)

  if not @passes_of(employee).any(pass => pass.id == id) { fail :unknown_pass(employee, id) }
  @replace_passes(employee, without_pass(@passes_of(employee), id))
}

fn Register.replace_passes(edit self, employee: Str, take passes: List<Coverage>) -> List<Change> {
  proved require are_passes_of(passes, employee, @network)
  proved require employee != "" and every pass in passes { pass.id != "" }
  claim is_report(result, old self, self)
  claim every change in result { change.employee == employee }
  claim every pass: Pass {
    @has_pass(pass)
      == if pass.employee == employee { includes(passes, pass) } else { (old self).has_pass(pass) }
  }

  claim identical(@fares, old @fares) and @has_same_claims(old self)

  edit account = @accounts.get_or_insert(employee, Account {})
  var changes = account.changes(employee, @fares, passes, @fares)
  account.passes = passes
  sort_changes(edit changes)
  changes
}

// Returns what would be paid for a trip, without filing a claim.
export fn Register.quote(self, trip: Trip) -> Statement fails Problem {
  claim if succeeds { 0 <= result.amount <= result.ordinary_fare }
  claim if succeeds {
    priced = price(Journey.of(trip, @network), @passes_of(trip.employee), @fares)
    result.amount == priced.amount and result.ordinary_fare == priced.ordinary_fare
  }

  claim if succeeds {
    traced = Journey.of(trip, @network)
    result.shows(traced, price(traced, @passes_of(trip.employee), @fares), @network)
  }

  claim if succeeds {
    result.rides.sum(ride => ride.whole.meters) == @network.route_meters(trip.route)
  }

  claim (fails :empty_name(_)) == (trip.employee == "")
  claim succeeds
    == (trip.employee != ""
      and Journey.of(trip, @network) returns traced
      and has_fares(traced, @fares))
  claim if succeeds and @covers_all_of(trip) { result.amount == 0 }
  claim if succeeds and not @covers_some_of(trip) { result.amount == result.ordinary_fare }

  claim if succeeds {
    every ride in result.rides { ride.is_fairly_rounded() }
  }

  // Passes for other lines never cost the employee a yen, whichever stations those lines join.
  claim if succeeds
      and every leg in trip.route { not @has_pass_for_line(trip.employee, leg.line) } {
    result.amount == result.ordinary_fare
  }

  journey = @journey_of(trip)
  proof a_pass_counts_on_its_own_dates_and_route(self, trip.employee, trip.date)

  // This ties "no pass covers the route" to the case in which `price` pays the whole fare.
  prove if not @covers_some_of(trip) { is_fully_uncovered(journey, @passes_of(trip.employee)) }

  // Without this step, the claim about passes for other lines needs a long search.
  prove if (every leg in trip.route { not @has_pass_for_line(trip.employee, leg.line) }) {
    not @covers_some_of(trip)
  }

  statement = @statement_for(trip.employee, journey)
  prove statement.rides.size == journey.rides.size and every at, ride in statement.rides {
    ride.whole.meters == total_meters(journey.rides[at].hops)
  }

  statement
}

// Files a claim for a trip, or replaces the employee's claim that has the same id.
export fn Register.put_claim(edit self, id: Str, trip: Trip) -> Statement fails Problem {
  claim if fails { identical(self, old self) }
  claim if succeeds { 0 <= result.amount <= result.ordinary_fare }
  claim if succeeds { @amount(trip.employee, id) == result.amount }
  claim if succeeds {
    result == (old self).quote(trip)
  } else {
    id == "" or (old self).quote(trip) fails _
  }

  claim (fails :empty_name(_)) == (trip.employee == "" or id == "")

  // The trip that's filed is the one given, and nothing else changes.
  claim if succeeds {
    @filed(trip.employee, id) is some(filed) and filed == Journey.of(trip, @network)
  }

  claim @matches_except_claim(old self, trip.employee, id)

  if id.is_empty() { fail :empty_name(:claim_id) }
  journey = @journey_of(trip)
  statement = @statement_for(trip.employee, journey)
  @accounts.get_or_insert(trip.employee, Account {}).claims[id] = journey
  statement
}

export fn Register.remove_claim(edit self, employee: Str, id: Str) fails Problem {
  claim if fails { identical(self, old self) }
  claim succeeds == ((old self).filed(employee, id) is not none)

  // The claim is gone, and nothing else changes.
  claim @filed(employee, id) is none
  claim @matches_except_claim(old self, employee, id)

  if @filed(employee, id) is none { fail :unknown_claim(employee, id) }
  @accounts[employee].claims.swap_remove(id)
}

// Returns what a claim is worth under the passes and fares that the register has now.
export fn Register.statement(self, employee: Str, id: Str) -> Statement fails Problem {
  claim if succeeds { 0 <= result.amount <= result.ordinary_fare }
  claim @amount(employee, id) == if succeeds { result.amount } else { none }

  journey = @filed(employee, id) else fail :unknown_claim(employee, id)
  @statement_for(employee, journey)
}

// Returns the best routes, cheapest first, each with the statement that it would be quoted.
export fn Register.search(self, search: Search) -> List<Offer> fails Problem {
  claim succeeds == search.is_valid_on(@network)
  claim (fails :empty_name(_)) == (search.employee == "")
  claim if succeeds { result.size <= search.most_routes and are_in_order(result) }
  claim if succeeds {
    every offer in result { @qualifies(offer, search) }
  }

  // Each route would be accepted, with the statement that's shown. So it can be filed as it is.
  claim if succeeds {
    every offer in result { @quote(search.trip_by(offer.route)) == offer.statement }
  }

  // A route is only left out if the list is full of better ones.
  claim every other: Offer {
    if succeeds and @qualifies(other, search) and not result.has(other) {
      result.size == search.most_routes and every offer in result { offer.ranks_ahead_of(other) }
    }
  }

  search.check(@network)
  graph = Graph.of(@network, search.avoided_lines)
  best_offers(search, graph, @tariff_for(search.employee, search.date))
}

// Returns an employee's claims for which a search now finds a cheaper route, in order of id.
export fn Register.audit(self, audit: Audit) -> List<Finding> fails Problem {
  claim succeeds == audit.is_valid_on(@network)
  claim (fails :empty_name(_)) == (audit.employee == "")
  claim if succeeds { are_in_order_of_id(result) }

  // Each finding has its claim's amount, and the best route for that claim, which costs less.
  claim if succeeds {
    every finding in result {
      @amount(audit.employee, finding.claim_id) == finding.amount
        and finding.cheaper.statement.amount < finding.amount
        and @could_replace(finding.claim_id, finding.cheaper, audit)
        and every other: Offer {
          if other != finding.cheaper and @could_replace(finding.claim_id, other, audit) {
            finding.cheaper.ranks_ahead_of(other)
          }
        }
    }
  }

  // No claim that has a cheaper route is missed.
  claim every id: Text, offer: Offer {
    if succeeds
        and @could_replace(id, offer, audit)
        and @amount(audit.employee, id) is some(amount)
        and offer.statement.amount < amount {
      any finding in result { finding.claim_id == id }
    }
  }

  audit.check(@network)
  account = @accounts.get(audit.employee) else return []
  audit.findings(account, @network, @fares)
}

// Pricing treats a section as free exactly when the register covers it.
pub proof fn a_pass_counts_on_its_own_dates_and_route(
  register: Register,
  employee: Str,
  date: Date,
) {
  claim every section: SectionId {
    is_covered(section, date, register.passes_of(employee))
      == register.covers(employee, date, section)
  }

  prove every coverage in register.passes_of(employee) {
    register.has_pass(coverage.pass)
      and coverage.pass.employee == employee
      and coverage.is_traced_on(register.network)
  }
}

// A filed claim's statement is its trip's quote, however the register has changed since. So what's
// proved of a quote holds of a claim too.
pub proof fn a_claim_is_worth_its_trips_quote(register: Register, id: Str, trip: Trip) {
  require Journey.of(trip, register.network) returns journey
    and register.filed(trip.employee, id) is some(filed)
    and filed == journey
  claim if register.statement(trip.employee, id) returns stated
      and register.quote(trip) returns quoted {
    stated == quoted
  }
}

// A search prices and refuses a route just as a quote does.
pub proof fn an_offer_is_worth_its_quote(register: Register, trip: Trip) {
  require trip.employee != ""

  spec offered = register.tariff_for(trip.employee, trip.date).statement_of(trip)
  claim if register.quote(trip) returns quoted { offered == quoted }
  claim if register.quote(trip) fails _ { offered is none }
}

// Says in a sentence why something was refused.
export fn explain(problem: Problem) -> Text { problem.text() }

fn Register.journey_of(self, trip: Trip) -> Journey fails Problem {
  if trip.employee.is_empty() { fail :empty_name(:employee) }
  journey = Journey.of(trip, @network)
  check_fares(journey, @fares)
  journey
}

fn Register.statement_for(self, employee: Str, journey: Journey) -> Statement {
  // A trip with no employee would miss its traveler's passes, and be paid in full.
  proved require employee != ""

  Statement.of(journey, price(journey, @passes_of(employee), @fares), @network)
}

fn Register.tariff_for(self, employee: Str, date: Date) -> Tariff {
  Tariff { network: @network, fares: @fares, passes: @passes_of(employee), date }
}

fn Register.passes_of(self, employee: Str) -> [Coverage] {
  claim every pass: Pass {
    includes(result, pass) == (pass.employee == employee and @has_pass(pass))
  }

  if @accounts.get(employee) is some(account) { account.passes } else { [] }
}

fn Register.filed(self, employee: Str, id: Str) -> read Journey? {
  claim match @accounts.get(employee) {
    some(account) => identical(result, account.claims.get(id))
    none => result is none
  }

  (try @accounts.get(employee)).claims.get(id)
}
