// Short ways to write what the tests give to the register, and what they expect back. Unless a test
// says otherwise, the employee is Sato, a pass is for April 2026, and a trip is on April 10.

import time { Date }
import ./account { Change }
import ./audit { Audit }
import ./coverage { Pass }
import ./fares { FareTable }
import ./journey { Trip }
import ./network { Leg, Line, Stop }
import ./scale { Band }
import ./search { Search }

pub fn day(text: Str) -> Date { Date.read(text) else panic("{text} isn't a date") }

// Each stop is given as its station and its position in meters.
pub fn line(name: Str, operator: Str, stops: [(Str, u32)]) -> Line {
  Line { name, operator, stops: stops.map(((station, meters)) => Stop { station, meters }) }
}

// Each band is given as kilometers and yen.
pub fn fare_table(operator: Str, first_day: Str, bands: [(u32, u32)]) -> FareTable {
  FareTable {
    operator,
    first_day: day(first_day),
    bands: bands.map(((km, yen)) => Band { up_to_meters: km * 1000, yen }),
  }
}

pub fn leg(name: Str, from: Str, to: Str) -> Leg { Leg { line: name, from, to } }

pub fn forward(name: Str, from: Str, to: Str) -> Leg {
  Leg { line: name, from, to, direction: :forward }
}

pub fn backward(name: Str, from: Str, to: Str) -> Leg {
  Leg { line: name, from, to, direction: :backward }
}

pub fn pass(
  id: Str,
  route: [Leg],
  first_day: Str = "2026-04-01",
  last_day: Str = "2026-04-30",
) -> Pass {
  Pass { employee: "Sato", id, first_day: day(first_day), last_day: day(last_day), route }
}

pub fn trip(route: [Leg], date: Str = "2026-04-10") -> Trip {
  Trip { employee: "Sato", date: day(date), route }
}

pub fn between(from: Str, to: Str, date: Str = "2026-04-10") -> Search {
  Search { employee: "Sato", date: day(date), from, to, most_legs: 4, most_routes: 20 }
}

pub fn audit_of(first_day: Str, last_day: Str) -> Audit {
  Audit { employee: "Sato", first_day: day(first_day), last_day: day(last_day), most_legs: 4 }
}

pub fn change(claim_id: Str, old_amount: Int, new_amount: Int, employee: Str = "Sato") -> Change {
  Change { employee, claim_id, old_amount, new_amount }
}
