import ./helpers { leg, trip }
import ./sample { lines }

fn rides_of(route: [Leg]) -> Text {
  rides = Journey.of(trip(route), Network.new(lines())).rides
  rides.map(ride => "{ride.operator} {length_of(ride.hops)}").join(", ")
}

test "a ride carries on across one operator's lines" {
  expect rides_of([leg("main", "Aoba", "Biwa"), leg("rapid", "Biwa", "Daigo")]) == "East 8000"
}

test "each change of operator starts a ride, even back to an earlier one" {
  route = [
    leg("main", "Aoba", "Biwa"),
    leg("subway", "Biwa", "Daigo"),
    leg("main", "Daigo", "Ebisu"),
  ]
  expect rides_of(route) == "East 2000, Metro 4000, East 5000"
}

test "a ride can't come back to a station, by any of its operator's lines" {
  out = leg("main", "Biwa", "Daigo")
  expect rides_of([out, leg("main", "Daigo", "Chiyo")]) fails :trip_returns_to("Chiyo")
  expect rides_of([out, leg("rapid", "Daigo", "Biwa")]) fails :trip_returns_to("Biwa")
}

test "a ride can't end at the station where it starts" {
  out = Leg { ..leg("ring", "Gion", "Ise"), direction: :forward }
  lap = [out, Leg { ..out, from: "Ise", to: "Gion" }]
  expect rides_of(lap) fails :trip_returns_to("Gion")

  route = [
    leg("subway", "Fuji", "Biwa"),
    leg("main", "Biwa", "Daigo"),
    leg("rapid", "Daigo", "Biwa"),
  ]
  expect rides_of(route) fails :trip_returns_to("Biwa")
}
