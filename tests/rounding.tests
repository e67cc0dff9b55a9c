// Rounding up to ¥10 for a ride beyond a pass.

import ../rail/helpers { audit_of, between, change, fare_table, forward, leg, pass, trip }
import ../rail/journey { Trip }
import ../rail/search { Search }
import ../rail/statement { RideStatement, Statement, Stretch }
import ./three_lines { east_fares, new_register, on_main, register_with_main_pass }

fn ride_amounts(statement: Statement) -> List<u32> { statement.rides.map(ride => ride.amount) }

test "a ride beyond a pass is rounded up, and its statement keeps the table's fares" {
  var register = new_register()
  expect register.put_claim("1", on_main("A", "D")).amount == 208
  expect register.put_pass(pass("main", [leg("Main", "A", "C")])) == [change("1", 208, 150)]
  expect register.statement("Sato", "1") == Statement {
    amount: 150,
    ordinary_fare: 208,
    rides: [
      RideStatement {
        operator: "East",
        whole: Stretch { from: "A", to: "D", meters: 8000, fare: 208 },
        uncovered: [Stretch { from: "C", to: "D", meters: 3000, fare: 142 }],
        amount: 150,
      },
    ],
  }

  expect register.remove_pass("Sato", "main") == [change("1", 150, 208)]
}

test "a ride that's covered all the way, or not at all, isn't rounded" {
  register = register_with_main_pass("A", "C")
  expect register.quote(on_main("A", "C")).amount == 0
  expect register.quote(on_main("C", "D")).amount == 142
  expect register.quote(Trip { ..on_main("A", "D"), employee: "Ito" }).amount == 208
  expect register.quote(trip([leg("Main", "A", "D")], "2026-05-01")).amount == 208
}

test "a ride is rounded once, and not for each stretch" {
  statement = register_with_main_pass("B", "D").quote(on_main("A", "E"))
  expect statement.rides[0].uncovered.map(stretch => stretch.fare) == [142, 163]
  expect (statement.amount, statement.ordinary_fare) == (310, 406)
}

test "each ride is rounded by itself, and the trip isn't" {
  var register = register_with_main_pass("A", "C")
  filed = register.put_claim("1", trip([leg("Main", "A", "D"), leg("Sub", "D", "G")]))
  expect filed.amount == 359 and ride_amounts(filed) == [150, 209]
  expect register.put_pass(pass("sub", [leg("Sub", "D", "F")])) == [change("1", 359, 330)]
  expect ride_amounts(register.statement("Sato", "1")) == [150, 180]
}

test "a fare change is only reported if it changes the rounded amount" {
  var register = register_with_main_pass("A", "C")
  _ = register.put_claim("1", on_main("A", "D"))
  expect register.put_fares(east_fares(149)).is_empty()
  statement = register.statement("Sato", "1")
  expect statement.rides[0].uncovered == [Stretch { from: "C", to: "D", meters: 3000, fare: 149 }]
  expect statement.amount == 150
  expect register.put_fares(east_fares(150)).is_empty()
  expect register.put_fares(east_fares(151)) == [change("1", 150, 160)]
}

test "a search and an audit go by the rounded amount" {
  var register = register_with_main_pass("A", "C")
  (by_port, by_main) = ([forward("Port", "A", "D")], [forward("Main", "A", "D")])
  offers = register.search(between("A", "D"))
  expect offers.map(offer => (offer.route, offer.statement.amount))
    == [(by_port, 145), (by_main, 150)]
  expect register.search(Search { ..between("A", "D"), most_routes: 1 }) == offers[..1]

  _ = register.put_claim("1", trip(by_main))
  _ = register.put_claim("2", trip(by_port))
  april = audit_of("2026-04-01", "2026-04-30")
  expect register.audit(april).map(found => (found.claim_id, found.amount, found.cheaper))
    == [("1", 150, offers[0])]
}

test "rounding stops at the ordinary fare" {
  // The stretches cost ¥142 each, which is more than a through ticket.
  expect register_with_main_pass("B", "C").quote(on_main("A", "D")).amount == 208

  // The one stretch costs less than a through ticket until it's rounded.
  var register = register_with_main_pass("A", "C")
  _ = register.put_fares(east_fares(201))
  expect register.quote(on_main("A", "D")).amount == 208
}

test "a covered ride leaves no room for rounding another above its ordinary fare" {
  var register = register_with_main_pass("B", "C")
  _ = register.put_pass(pass("sub", [leg("Sub", "D", "G")]))
  statement = register.quote(trip([leg("Main", "A", "D"), leg("Sub", "D", "G")]))
  expect statement.amount == 208 and ride_amounts(statement) == [208, 0]
}

test "a free stretch stays free, and the largest fares are rounded without overflow" {
  most = u32.max_value()
  (fare, amount) = each((0, 0), (1, 10), (most - 6, most - 5), (most - 4, most), (most, most))
  var register = register_with_main_pass("A", "C")
  _ = register.put_fares(fare_table("East", "2026-04-01", [(3, fare), (10, most)]))
  expect register.quote(on_main("A", "D")).amount == amount
  expect register.search(between("A", "D")).any(offer => offer.statement.amount == amount)
}
