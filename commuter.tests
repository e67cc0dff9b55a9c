import ./rail/network { Leg }
import ./rail/sample { day, east_fares, fare_table, leg, lines, metro_fares, pass, trip }
import ./rail/statement { RideStatement, Stretch }

fn sample_register() -> Register {
  var register = Register.new(lines())
  _ = register.put_fares(east_fares())
  _ = register.put_fares(metro_fares())
  register
}

test "a statement names each ride and its uncovered stretches" {
  var register = sample_register()
  _ = register.put_pass(pass("spring", [leg("main", "Biwa", "Daigo")]))

  route = [leg("subway", "Gion", "Daigo"), leg("main", "Daigo", "Aoba")]
  subway = Stretch { from: "Gion", to: "Daigo", meters: 3000, fare: 180 }
  expect register.quote(trip("2026-05-01", route)) == Statement {
    amount: 330,
    ordinary_fare: 410,
    rides: [
      RideStatement { operator: "Metro", whole: subway, uncovered: [subway], amount: 180 },
      RideStatement {
        operator: "East",
        whole: Stretch { from: "Daigo", to: "Aoba", meters: 9000, fare: 230 },
        uncovered: [Stretch { from: "Biwa", to: "Aoba", meters: 2000, fare: 150 }],
        amount: 150,
      },
    ],
  }
}

test "a pass counts only for its holder" {
  var register = sample_register()
  route = [leg("main", "Aoba", "Daigo")]
  _ = register.put_pass(pass("spring", route))
  expect register.quote(trip("2026-05-01", route)).amount == 0
  expect register.quote(Trip { ..trip("2026-05-01", route), employee: "ben" }).amount == 230
  expect register.remove_pass("ben", "spring") fails :unknown_pass("ben", "spring")
}

test "a pass that's replaced or removed no longer counts" {
  var register = sample_register()
  visit = trip("2026-05-01", [leg("main", "Aoba", "Daigo")])
  _ = register.put_pass(pass("spring", visit.route))
  _ = register.put_pass(pass("spring", [leg("main", "Aoba", "Chiyo")]))
  expect register.quote(visit).amount == 190

  _ = register.remove_pass("aoi", "spring")
  expect register.quote(visit).amount == 230
  expect register.remove_pass("aoi", "spring") fails :unknown_pass("aoi", "spring")
}

test "a trip can't be priced without fares" {
  var register = sample_register()
  _ = register.remove_fares("East", day("2026-01-01"))
  expect register.quote(trip("2026-05-01", [leg("main", "Aoba", "Daigo")])) fails :no_fare(
    "East",
    _,
    9000,
  )
}

test "a fully covered trip still needs a fare" {
  var register = Register.new(lines())
  route = [leg("main", "Aoba", "Daigo")]
  _ = register.put_pass(pass("spring", route))
  expect register.quote(trip("2026-05-01", route)) fails :no_fare("East", _, 9000)
}

test "fares are refused for an operator that runs no line" {
  var register = sample_register()
  expect register.put_fares(fare_table("Eats", "2026-01-01", [(9, 100)])) fails :unknown_operator(
    "Eats"
  )
}

test "a claim is kept under its employee and id until it's replaced or removed" {
  var register = sample_register()
  short = trip("2026-05-01", [leg("main", "Aoba", "Biwa")])
  long = trip("2026-05-01", [leg("main", "Aoba", "Ebisu")])
  expect register.put_claim("c1", short) == register.quote(short)
  expect register.put_claim("c1", Trip { ..short, employee: "ben" }).amount == 150
  expect register.put_claim("c1", long).amount == 320
  expect register.statement("aoi", "c1") == register.quote(long)

  register.remove_claim("aoi", "c1")
  expect register.statement("aoi", "c1") fails :unknown_claim("aoi", "c1")
  expect register.remove_claim("aoi", "c1") fails :unknown_claim("aoi", "c1")
  expect register.statement("ben", "c1").amount == 150
}

test "a refused correction leaves the claim as it was" {
  var register = sample_register()
  filed = register.put_claim("c1", trip("2026-05-01", [leg("main", "Aoba", "Biwa")]))
  expect register.put_claim("c1", trip("2025-05-01", [
    leg("main", "Aoba", "Ebisu"),
  ])) fails :no_fare("East", _, _)
  expect register.statement("aoi", "c1") == filed
}

test "a fare change that would leave a claim without a fare is refused" {
  var register = sample_register()
  filed = register.put_claim("c1", trip("2026-05-01", [leg("main", "Aoba", "Ebisu")]))
  expect register.remove_fares("East", day("2026-01-01")) fails :claim_needs_fare("aoi", "c1")
  expect register.put_fares(fare_table("East", "2026-04-01", [(10, 100)])) fails :claim_needs_fare(
    "aoi",
    "c1",
  )
  expect register.statement("aoi", "c1") == filed
}

fn change(employee: Str, claim_id: Str, old_amount: Int, new_amount: Int) -> Change {
  Change { employee, claim_id, old_amount, new_amount }
}

// The claims are filed out of order. Each costs 230 yen without a pass, except "subway".
fn register_with_claims() -> Register {
  var register = sample_register()
  route = [leg("main", "Aoba", "Daigo")]
  _ = register.put_claim("may", Trip { ..trip("2026-05-01", route), employee: "ben" })
  _ = register.put_claim("may", trip("2026-05-01", route))
  _ = register.put_claim("june", trip("2026-06-30", route))
  _ = register.put_claim("july", trip("2026-07-01", route))
  _ = register.put_claim("subway", trip("2026-05-01", [leg("subway", "Biwa", "Daigo")]))
  register
}

test "a pass that's added or removed changes its holder's claims on its dates and route" {
  var register = register_with_claims()
  expect register.put_pass(pass("spring", [leg("main", "Biwa", "Daigo")]))
    == [change("aoi", "june", 230, 150), change("aoi", "may", 230, 150)]
  expect register.statement("aoi", "june").amount == 150
  expect register.remove_pass("aoi", "spring")
    == [change("aoi", "june", 150, 230), change("aoi", "may", 150, 230)]
}

test "a corrected pass changes the claims that it leaves, and those that it reaches" {
  var register = register_with_claims()
  spring = pass("spring", [leg("main", "Aoba", "Daigo")])
  _ = register.put_pass(spring)
  expect register.put_pass(spring).is_empty()

  later = Pass { ..spring, first_day: day("2026-05-02"), last_day: day("2026-07-01") }
  expect register.put_pass(later) == [change("aoi", "july", 230, 0), change("aoi", "may", 0, 230)]
}

test "a claim isn't reported if its stretches change and its amount doesn't" {
  var register = register_with_claims()
  expect register.put_pass(pass("spring", [leg("main", "Aoba", "Biwa")])).is_empty()
  expect register.statement("aoi", "may").rides[0].uncovered[0].from == "Biwa"
}

test "a second pass that cuts an uncovered stretch in two can raise a claim" {
  var register = sample_register()
  _ = register.put_fares(fare_table("Metro", "2026-01-01", [(3, 180), (6, 200), (20, 400)]))
  ring = Leg { ..leg("ring", "Gion", "Ise"), direction: :forward }
  _ = register.put_pass(pass("first", [leg("subway", "Biwa", "Daigo")]))
  _ = register.put_claim("c1", trip("2026-05-01", [leg("subway", "Biwa", "Gion"), ring]))
  expect register.put_pass(pass("second", [Leg { ..ring, to: "Hino" }]))
    == [change("aoi", "c1", 200, 360)]
}

test "a fare revision changes everyone's claims with that operator, from its first day" {
  var register = register_with_claims()
  _ = register.put_pass(Pass {
    ..pass("june", [leg("main", "Aoba", "Daigo")]),
    first_day: day("2026-06-01"),
  })

  expect register.put_fares(fare_table("East", "2026-05-01", [(15, 250)])) == [
    change("aoi", "july", 230, 250),
    change("aoi", "may", 230, 250),
    change("ben", "may", 230, 250),
  ]

  expect register.put_fares(fare_table("East", "2026-05-02", [(15, 260)]))
    == [change("aoi", "july", 250, 260)]
  expect register.remove_fares("East", day("2026-05-01"))
    == [change("aoi", "may", 250, 230), change("ben", "may", 250, 230)]
}

expect explain(:no_fare("East", day("2026-05-01"), 9000))
  == "East has no fare for 9000 m on 2026-05-01"
