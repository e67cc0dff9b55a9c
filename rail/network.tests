import ./helpers { backward, forward, leg, line }
import ./sample { lines }

fn traced(route: [Leg]) -> Text {
  network = Network.new(lines())
  hops = network.trace(route)
  hops.map(hop => "{network.start_of(hop)} {hop.meters} {network.end_of(hop)}").join(", ")
}

test "a leg runs either way along its line" {
  expect traced([leg("main", "Aoba", "Chiyo")]) == "Aoba 2000 Biwa, Biwa 3000 Chiyo"
  expect traced([leg("main", "Ebisu", "Chiyo")]) == "Ebisu 5000 Daigo, Daigo 4000 Chiyo"
}

test "a route changes lines where they meet" {
  expect traced([leg("main", "Aoba", "Biwa"), leg("rapid", "Biwa", "Daigo")])
    == "Aoba 2000 Biwa, Biwa 6000 Daigo"
}

test "a leg on a loop goes the way that it says, even past the first stop" {
  expect traced([forward("ring", "Hino", "Joto")]) == "Hino 2000 Ise, Ise 3000 Joto"
  expect traced([backward("ring", "Hino", "Joto")]) == "Hino 1000 Gion, Gion 4000 Joto"
  expect traced([forward("ring", "Joto", "Hino")]) == "Joto 4000 Gion, Gion 1000 Hino"
  expect traced([leg("ring", "Hino", "Joto")]) fails :direction_needed("ring")
}

test "a section is the same in both directions, and belongs to one line" {
  network = Network.new([
    line("local", "East", [("Aoba", 0), ("Biwa", 2000)]),
    line("express", "East", [("Aoba", 0), ("Biwa", 2000)]),
  ])

  section = network.trace([leg("local", "Aoba", "Biwa")])[0].section
  expect network.trace([leg("local", "Biwa", "Aoba")])[0].section == section
  expect network.trace([leg("express", "Aoba", "Biwa")])[0].section != section
}

test "a route that can't be traveled is refused" {
  expect traced([]) fails :empty_route
  expect traced([leg("tram", "Aoba", "Biwa")]) fails :unknown_line("tram")
  expect traced([leg("rapid", "Chiyo", "Daigo")]) fails :not_on_line("rapid", "Chiyo")
  expect traced([leg("rapid", "Biwa", "Chiyo")]) fails :not_on_line("rapid", "Chiyo")
  expect traced([leg("main", "Biwa", "Biwa")]) fails :empty_leg("Biwa")
  expect traced([backward("main", "Aoba", "Biwa")]) fails :wrong_direction("main")
  expect traced([
    leg("main", "Aoba", "Biwa"),
    leg("subway", "Fuji", "Gion"),
  ]) fails :legs_do_not_join("Biwa", "Fuji")
}

fn with_stops(stops: [(Str, u32)]) -> Network { Network.new([line("x", "East", stops)]) }

test "a network that makes no sense is refused" {
  expect Network.new(lines() + lines()) fails :duplicate_line("main")
  expect with_stops([]) fails :too_few_stops("x")
  expect with_stops([("A", 0)]) fails :too_few_stops("x")
  expect with_stops([("A", 0), ("A", 1)]) fails :too_few_stops("x")
  expect with_stops([("A", 1), ("B", 1)]) fails :stops_out_of_order("x", "B")
  expect with_stops([("A", 0), ("B", 2), ("A", 1)]) fails :stops_out_of_order("x", "A")
  expect with_stops([("A", 0), ("B", 1), ("C", 2), ("B", 3)]) fails :repeated_station("x", "B")
}
