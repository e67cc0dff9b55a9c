import ./helpers { fare_table, leg, pass, trip }
import ./network { Leg, Network }
import ./sample { east_fares, lines, metro_fares }

fn journey_on(date: Str, route: [Leg]) -> Journey {
  Journey.of(trip(route, date), Network.new(lines()))
}

fn sample_fares() -> Fares {
  Fares.new().with_table(east_fares()).with_table(metro_fares())
}

// Returns the amount and the ordinary fare, for someone who has a pass for each of `passes`.
fn paid(route: [Leg], passes: [Leg]) -> (Int, Int) {
  network = Network.new(lines())
  coverages = passes.map(covered => Coverage.of(pass("p", [covered]), network))
  priced = price(journey_on("2026-04-10", route), coverages, sample_fares())
  (priced.amount, priced.ordinary_fare)
}

test "without a pass, each operator's fare is paid in full" {
  expect paid([leg("main", "Aoba", "Ebisu")], []) == (320, 320)
  expect paid([leg("main", "Aoba", "Biwa"), leg("subway", "Biwa", "Gion")], []) == (360, 360)
}

test "a fully covered trip is paid nothing, even if it takes two passes" {
  route = [leg("main", "Daigo", "Biwa")]
  expect paid(route, [leg("main", "Aoba", "Ebisu")]) == (0, 230)
  expect paid(route, [leg("main", "Aoba", "Chiyo"), leg("main", "Chiyo", "Ebisu")]) == (0, 230)
}

test "what's left of a trip is priced by its own distance" {
  expect paid([leg("main", "Aoba", "Ebisu")], [leg("main", "Aoba", "Daigo")]) == (190, 320)
}

test "stretches on either side of a pass are priced separately" {
  route = [leg("main", "Aoba", "Ebisu")]
  cheap_start = fare_table("East", "2026-01-01", [(3, 100), (6, 120), (15, 320)])
  coverage = Coverage.of(pass("p", [leg("main", "Biwa", "Daigo")]), Network.new(lines()))
  priced = price(journey_on("2026-04-10", route), [coverage], Fares.new().with_table(cheap_start))
  expect priced.rides[0].uncovered.map(part => part.fare) == [100, 120]
  expect priced.amount == 220
}

test "two stretches are never paid more than a through ticket" {
  // The stretches would cost 150 and 190.
  expect paid([leg("main", "Aoba", "Ebisu")], [leg("main", "Biwa", "Daigo")]) == (320, 320)
}

test "a covered ride doesn't raise the limit on another operator's" {
  route = [leg("main", "Aoba", "Daigo"), leg("subway", "Daigo", "Gion")]
  expect paid(route, [leg("main", "Biwa", "Chiyo"), leg("subway", "Daigo", "Gion")]) == (230, 410)
}

test "a journey needs a fare for each ride" {
  route = [leg("main", "Aoba", "Biwa"), leg("subway", "Biwa", "Gion")]
  check_fares(journey_on("2026-01-01", route), sample_fares())
  expect check_fares(journey_on("2025-12-31", route), sample_fares()) fails :no_fare(
    "East",
    _,
    2000,
  )

  too_short = sample_fares().with_table(fare_table("Metro", "2026-01-01", [(6, 180)]))
  expect check_fares(journey_on("2026-01-01", route), too_short) fails :no_fare("Metro", _, 7000)
}
