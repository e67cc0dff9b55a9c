// A register of employees' rail passes, which deducts the stretches that they cover from business
// trips.

import time { Date }
import ./rail/coverage { Coverage, Pass }
import ./rail/fares { FareTable, Fares }
import ./rail/journey { Journey, Trip }
import ./rail/network { Line, Network }
import ./rail/pricing { check_fares, price }
import ./rail/problem { Problem }
import ./rail/statement { Statement }

// The passes are kept by employee.
pub type Register { network: Network, fares: Fares, passes: Map<Text, List<Coverage>> }

// Starts a register that has no fares or passes.
export fn Register.new(lines: [Line]) -> Register fails Problem {
  Register { network: Network.new(lines), fares: Fares.new(), passes: Map() }
}

// Adds a fare table, or replaces the one that has the same operator and first day.
export fn Register.put_fares(edit self, table: FareTable) fails Problem {
  // A misspelled operator would otherwise look like a fare change that affects nobody.
  if not @network.has_operator(table.operator) { fail :unknown_operator(table.operator) }
  @fares = @fares.with_table(table)
}

export fn Register.remove_fares(edit self, operator: Str, first_day: Date) fails Problem {
  @fares = @fares.without_table(operator, first_day)
}

// Adds a pass, or replaces the employee's pass that has the same id.
export fn Register.put_pass(edit self, pass: Pass) fails Problem {
  coverage = Coverage.of(pass, @network)
  var passes = @passes_of(pass.employee).filter(other => other.id != pass.id)
  passes.push(coverage)
  @passes[pass.employee] = passes
}

export fn Register.remove_pass(edit self, employee: Str, id: Str) fails Problem {
  if not @passes_of(employee).any(pass => pass.id == id) { fail :unknown_pass(employee, id) }
  @passes[employee] = @passes_of(employee).filter(pass => pass.id != id)
}

// Returns what would be paid for a trip.
export fn Register.quote(self, trip: Trip) -> Statement fails Problem {
  claim if succeeds { 0 <= result.amount <= result.ordinary_fare }

  journey = Journey.of(trip, @network)
  check_fares(journey, @fares)
  Statement.of(journey, price(journey, @passes_of(trip.employee), @fares), @network)
}

fn Register.passes_of(self, employee: Str) -> [Coverage] {
  if @passes.get(employee) is some(passes) { passes } else { [] }
}

// Says in a sentence why something was refused.
export fn explain(problem: Problem) -> Text { problem.text() }
