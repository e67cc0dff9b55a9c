// Searches for the cheapest routes.

import ../commuter { Register }
import ../rail/helpers { backward, between, day, fare_table, forward, leg, line, pass, trip }
import ../rail/network { Leg }
import ../rail/search { Search }
import ./four_lines { new_register }

const by_main: List<Leg> = [forward("Main", "A", "D")]
const by_rapid: List<Leg> = [forward("Rapid", "A", "D")]
const via_e: List<Leg> = [forward("Main", "A", "B"), forward("Ring", "B", "D")]
const via_f: List<Leg> = [forward("Main", "A", "B"), backward("Ring", "B", "D")]

const without_passes: List<(List<Leg>, Int)> = [
  (by_rapid, 200),
  (by_main, 200),
  (via_e, 360),
  (via_f, 360),
]

const a_to_d: Search = between("A", "D")

fn found(register: Register, wanted: Search) -> List<(List<Leg>, Int)> {
  register.search(wanted).map(offer => (offer.route, offer.statement.amount))
}

test "routes are in order of amount, legs, distance and direction" {
  register = new_register()
  expect found(register, a_to_d) == without_passes
  expect found(register, Search { ..a_to_d, most_routes: 1 }) == [(by_rapid, 200)]
  expect found(register, Search { ..a_to_d, most_legs: 1 }) == [(by_rapid, 200), (by_main, 200)]
}

test "a pass changes the order, for its holder and on its dates" {
  var register = new_register()
  _ = register.put_pass(pass("P", [leg("Main", "A", "C")]))
  expect found(register, a_to_d) == [(by_main, 150), (by_rapid, 200), (via_e, 210), (via_f, 210)]
  expect found(register, Search { ..a_to_d, employee: "Ito" }) == without_passes
  expect found(register, Search { ..a_to_d, date: day("2026-05-01") }) == without_passes

  best = register.search(a_to_d)[0]
  expect register.put_claim("1", trip(best.route)) == best.statement
  expect best.statement.rides[0].uncovered.map(part => (part.from, part.to)) == [("C", "D")]
}

test "a pass counts one way around a loop, and avoided lines aren't used" {
  var register = new_register()
  _ = register.put_pass(pass("P", via_f))
  expect found(register, a_to_d) == [(via_f, 0), (by_rapid, 200), (by_main, 200), (via_e, 210)]
  expect register.search(a_to_d)[0].statement.ordinary_fare == 360
  expect found(register, Search { ..a_to_d, avoided_lines: ["Ring", "Rapid"] }) == [(by_main, 200)]
  expect found(register, Search { ..a_to_d, avoided_lines: ["Ring", "Rapid", "Ring"] })
    == [(by_main, 200)]
}

test "a route that lacks a fare is left out" {
  var register = new_register()
  expect found(register, between("A", "G")) == []

  _ = register.put_fares(fare_table("Bay", "2026-04-10", [(2, 100)]))
  back = backward("Port", "D", "G")
  expect found(register, between("A", "G")) == [
    ([forward("Port", "A", "G")], 100),
    (by_rapid + [back], 300),
    (by_main + [back], 300),
    (via_e + [back], 460),
    (via_f + [back], 460),
  ]

  expect found(register, between("A", "G", "2026-04-09")) == []
  expect found(register, Search { ..between("A", "G"), avoided_lines: ["Port"] }) == []
  expect found(register, a_to_d) == without_passes
}

test "a route may use a line again, but reaches no station twice" {
  register = new_register()
  (back, onward) = (backward("Main", "D", "C"), forward("Main", "B", "C"))
  all = found(register, between("A", "C"))
  expect all == [
    ([forward("Main", "A", "C")], 200),
    (by_rapid + [back], 200),
    (via_e + [back], 510),
    (via_f + [back], 510),
    (by_rapid + [forward("Ring", "D", "B"), onward], 560),
    (by_rapid + [backward("Ring", "D", "B"), onward], 560),
  ]

  expect found(register, Search { ..between("A", "C"), most_legs: 2 }) == all[..2]
}

test "ties are broken by line and then by last station, byte for byte" {
  stops: [(Str, u32)] = [("A", 0), ("b", 1000), ("C", 2000), ("D", 3000)]
  var register = Register.new([line("a", "East", stops), line("Z", "East", stops)])
  _ = register.put_fares(fare_table("East", "2026-04-01", [(3, 150)]))
  expect register.search(Search { ..a_to_d, most_legs: 2 }).map(offer => offer.route[0]) == [
    forward("Z", "A", "D"),
    forward("a", "A", "D"),
    forward("Z", "A", "C"),
    forward("Z", "A", "b"),
    forward("a", "A", "C"),
    forward("a", "A", "b"),
  ]
}

test "the longer way comes first if its fare is lower" {
  var register = new_register()
  _ = register.put_fares(fare_table("East", "2026-04-01", [(7, 500), (10, 100)]))
  expect found(register, Search { ..a_to_d, most_routes: 1 }) == [(by_main, 100)]
}

test "a search with a bad argument is refused, and for an empty employee first" {
  register = new_register()
  expect register.search(between("A", "Z")) fails :unknown_station("Z")
  expect register.search(between("Z", "A")) fails :unknown_station("Z")
  expect register.search(between("A", "")) fails :unknown_station("")
  expect register.search(Search { ..between("A", "Z"), employee: "" }) fails :empty_name(:employee)
  expect register.search(between("A", "A")) fails :destination_is_start("A")
  expect register.search(Search { ..a_to_d, avoided_lines: ["Main", "Nope"] }) fails :unknown_line(
    "Nope"
  )
  expect register.search(Search { ..a_to_d, most_legs: 0 }) fails :limit_out_of_range(:legs, 0)
  expect register.search(Search { ..a_to_d, most_legs: 5 }) fails :limit_out_of_range(:legs, 5)
  expect register.search(Search { ..a_to_d, most_routes: 0 }) fails :limit_out_of_range(:routes, 0)
  expect register.search(Search { ..a_to_d, most_routes: 21 }) fails :limit_out_of_range(
    :routes,
    21,
  )
}
