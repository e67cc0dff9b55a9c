import ./rail/helpers { change, day, fare_table, forward, leg, pass, trip }
import ./rail/sample { east_fares, lines, metro_fares }
import ./rail/statement { RideStatement, Stretch }

fn sample_register() -> Register {
  var register = Register.new(lines())
  _ = register.put_fares(east_fares())
  _ = register.put_fares(metro_fares())
  register
}

test "a statement names each ride and its uncovered stretches" {
  var register = sample_register()
  _ = register.put_pass(pass("april", [leg("main", "Biwa", "Daigo")]))

  route = [leg("subway", "Gion", "Daigo"), leg("main", "Daigo", "Aoba")]
  subway = Stretch { from: "Gion", to: "Daigo", meters: 3000, fare: 180 }
  expect register.quote(trip(route)) == Statement {
    amount: 330,
    ordinary_fare: 410,
    rides: [
      RideStatement { operator: "Metro", whole: subway, uncovered: [subway], amount: 180 },
      RideStatement {
        operator: "East",
        whole: Stretch { from: "Daigo", to: "Aoba", meters: 9000, fare: 230 },
        uncovered: [Stretch { from: "Biwa", to: "Aoba", meters: 2000, fare: 150 }],
        amount: 150,
      },
    ],
  }
}

test "a pass counts only for its holder" {
  var register = sample_register()
  route = [leg("main", "Aoba", "Daigo")]
  _ = register.put_pass(pass("april", route))
  expect register.quote(trip(route)).amount == 0
  expect register.quote(Trip { ..trip(route), employee: "Tanaka" }).amount == 230
  expect register.remove_pass("Tanaka", "april") fails :unknown_pass("Tanaka", "april")
}

test "a pass that's replaced or removed no longer counts" {
  var register = sample_register()
  visit = trip([leg("main", "Aoba", "Daigo")])
  _ = register.put_pass(pass("april", visit.route))
  _ = register.put_pass(pass("april", [leg("main", "Aoba", "Chiyo")]))
  expect register.quote(visit).amount == 190

  _ = register.remove_pass("Sato", "april")
  expect register.quote(visit).amount == 230
  expect register.remove_pass("Sato", "april") fails :unknown_pass("Sato", "april")
}

test "a trip can't be priced without fares" {
  var register = sample_register()
  _ = register.remove_fares("East", day("2026-01-01"))
  expect register.quote(trip([leg("main", "Aoba", "Daigo")])) fails :no_fare("East", _, 9000)
}

test "a fully covered trip still needs a fare" {
  var register = Register.new(lines())
  route = [leg("main", "Aoba", "Daigo")]
  _ = register.put_pass(pass("april", route))
  expect register.quote(trip(route)) fails :no_fare("East", _, 9000)
}

test "fares are refused for an operator that runs no line" {
  var register = sample_register()
  expect register.put_fares(fare_table("Eats", "2026-01-01", [(9, 100)])) fails :unknown_operator(
    "Eats"
  )
}

test "a claim is kept under its employee and id until it's replaced or removed" {
  var register = sample_register()
  short = trip([leg("main", "Aoba", "Biwa")])
  long = trip([leg("main", "Aoba", "Ebisu")])
  expect register.put_claim("c1", short) == register.quote(short)
  expect register.put_claim("c1", Trip { ..short, employee: "Tanaka" }).amount == 150
  expect register.put_claim("c1", long).amount == 320
  expect register.statement("Sato", "c1") == register.quote(long)

  register.remove_claim("Sato", "c1")
  expect register.statement("Sato", "c1") fails :unknown_claim("Sato", "c1")
  expect register.remove_claim("Sato", "c1") fails :unknown_claim("Sato", "c1")
  expect register.statement("Tanaka", "c1").amount == 150
}

test "a refused correction leaves the claim as it was" {
  var register = sample_register()
  filed = register.put_claim("c1", trip([leg("main", "Aoba", "Biwa")]))
  too_early = trip([leg("main", "Aoba", "Ebisu")], "2025-05-01")
  expect register.put_claim("c1", too_early) fails :no_fare("East", _, _)
  expect register.statement("Sato", "c1") == filed
}

test "a fare change that would leave a claim without a fare is refused" {
  var register = sample_register()
  filed = register.put_claim("c1", trip([leg("main", "Aoba", "Ebisu")]))
  expect register.remove_fares("East", day("2026-01-01")) fails :claim_needs_fare("Sato", "c1")
  expect register.put_fares(fare_table("East", "2026-04-01", [(10, 100)])) fails :claim_needs_fare(
    "Sato",
    "c1",
  )
  expect register.statement("Sato", "c1") == filed
}

// The claims are filed out of order. Each costs 230 yen without a pass, except "subway".
fn register_with_claims() -> Register {
  var register = sample_register()
  route = [leg("main", "Aoba", "Daigo")]
  _ = register.put_claim("may", Trip { ..trip(route, "2026-05-01"), employee: "Tanaka" })
  _ = register.put_claim("may", trip(route, "2026-05-01"))
  _ = register.put_claim("june", trip(route, "2026-06-30"))
  _ = register.put_claim("july", trip(route, "2026-07-01"))
  _ = register.put_claim("subway", trip([leg("subway", "Biwa", "Daigo")], "2026-05-01"))
  register
}

test "a pass that's added or removed changes its holder's claims on its dates and route" {
  var register = register_with_claims()
  spring = pass("spring", [leg("main", "Biwa", "Daigo")], last_day: "2026-06-30")
  expect register.put_pass(spring) == [change("june", 230, 150), change("may", 230, 150)]
  expect register.statement("Sato", "june").amount == 150
  expect register.remove_pass("Sato", "spring")
    == [change("june", 150, 230), change("may", 150, 230)]
}

test "a corrected pass changes the claims that it leaves, and those that it reaches" {
  var register = register_with_claims()
  spring = pass("spring", [leg("main", "Aoba", "Daigo")], last_day: "2026-06-30")
  _ = register.put_pass(spring)
  expect register.put_pass(spring).is_empty()

  later = Pass { ..spring, first_day: day("2026-05-02"), last_day: day("2026-07-01") }
  expect register.put_pass(later) == [change("july", 230, 0), change("may", 0, 230)]
}

test "a claim isn't reported if its stretches change and its amount doesn't" {
  var register = register_with_claims()
  spring = pass("spring", [leg("main", "Aoba", "Biwa")], last_day: "2026-06-30")
  expect register.put_pass(spring).is_empty()
  expect register.statement("Sato", "may").rides[0].uncovered[0].from == "Biwa"
}

test "a second pass that cuts an uncovered stretch in two can raise a claim" {
  var register = sample_register()
  _ = register.put_fares(fare_table("Metro", "2026-01-01", [(3, 180), (6, 200), (20, 400)]))
  ring = forward("ring", "Gion", "Ise")
  _ = register.put_pass(pass("first", [leg("subway", "Biwa", "Daigo")]))
  _ = register.put_claim("c1", trip([leg("subway", "Biwa", "Gion"), ring]))
  expect register.put_pass(pass("second", [forward("ring", "Gion", "Hino")]))
    == [change("c1", 200, 360)]
}

test "a fare revision changes everyone's claims with that operator, from its first day" {
  var register = register_with_claims()
  _ = register.put_pass(pass("june", [leg("main", "Aoba", "Daigo")], "2026-06-01", "2026-06-30"))

  expect register.put_fares(fare_table("East", "2026-05-01", [(15, 250)])) == [
    change("july", 230, 250),
    change("may", 230, 250),
    change("may", 230, 250, employee: "Tanaka"),
  ]

  expect register.put_fares(fare_table("East", "2026-05-02", [(15, 260)]))
    == [change("july", 250, 260)]
  expect register.remove_fares("East", day("2026-05-01"))
    == [change("may", 250, 230), change("may", 250, 230, employee: "Tanaka")]
}

expect explain(:no_fare("East", day("2026-05-01"), 9000))
  == "East has no fare for 9000 m on 2026-05-01"
