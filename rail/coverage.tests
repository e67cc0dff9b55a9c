import ./helpers { day, leg, line, pass }
import ./sample { lines }

// Says for each hop of the route whether a pass from Biwa to Daigo, for April to June, covers it.
fn cover_of(route: Leg, date: Str) -> List<Bool> {
  network = Network.new(lines())
  quarter = pass("p", [leg("main", "Biwa", "Daigo")], last_day: "2026-06-30")
  passes = [Coverage.of(quarter, network)]
  hops = network.trace([route])
  covered = covered_hops(hops, day(date), passes)
  expect covered == hops.map(hop => covered_sections(day(date), passes).has(hop.section))
  covered
}

test "a pass covers its own route, in both directions" {
  expect cover_of(leg("main", "Aoba", "Daigo"), "2026-05-01") == [false, true, true]
  expect cover_of(leg("main", "Ebisu", "Chiyo"), "2026-05-01") == [false, true]
}

test "a pass doesn't cover another line between the same stations" {
  expect cover_of(leg("rapid", "Biwa", "Daigo"), "2026-05-01") == [false]
  expect cover_of(leg("subway", "Biwa", "Daigo"), "2026-05-01") == [false, false]
}

test "a pass for one half of a two-station loop doesn't cover the other" {
  network = Network.new([line("oval", "East", [("Aoba", 0), ("Biwa", 1000), ("Aoba", 4000)])])
  out = Leg { line: "oval", from: "Aoba", to: "Biwa", direction: :forward }
  passes = [Coverage.of(pass("p", [out]), network)]
  hops = network.trace([out, Leg { ..out, from: "Biwa", to: "Aoba" }])
  expect covered_hops(hops, day("2026-04-10"), passes) == [true, false]
}

test "a pass counts on its first and last days, and on none outside them" {
  route = leg("main", "Biwa", "Chiyo")
  expect cover_of(route, each("2026-04-01", "2026-06-30")) == [true]
  expect cover_of(route, each("2026-03-31", "2026-07-01", "2027-05-01")) == [false]
}

test "a pass may last one day, but can't end before it starts" {
  network = Network.new(lines())
  april = pass("p", [leg("main", "Biwa", "Daigo")])
  expect Coverage.of(Pass { ..april, last_day: day("2026-04-01") }, network).sections.size == 2
  expect Coverage.of(
    Pass { ..april, last_day: day("2026-03-31") },
    network,
  ) fails :pass_ends_before_start
}

test "neighboring uncovered hops make one span" {
  expect uncovered_spans([true, true]).is_empty()
  expect uncovered_spans([false, false]) == [Span { start: 0, end: 2 }]
  expect uncovered_spans([false, true, true, false, false, true, false])
    == [Span { start: 0, end: 1 }, Span { start: 3, end: 5 }, Span { start: 6, end: 7 }]
}
