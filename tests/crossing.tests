// Trips that pass a station more than once.

import ../rail/helpers { change, leg, pass, trip }
import ./two_lines { new_register }

test "a trip may pass a station again on another ride" {
  var register = new_register()
  filed = register.put_claim("1", trip([leg("Main", "A", "C"), leg("Sub", "C", "D")]))
  expect filed.rides.map(ride => ride.amount) == [200, 210]
  expect filed.amount == 410
  expect register.put_pass(pass("P", [leg("Main", "B", "C")])) == [change("1", 410, 360)]
  expect register.put_pass(pass("Q", [leg("Sub", "C", "B")])) == [change("1", 360, 320)]
}

test "track that's traveled twice is priced both times or covered both times" {
  var register = new_register()
  route = [leg("Main", "A", "C"), leg("Sub", "C", "A"), leg("Main", "A", "B")]
  filed = register.put_claim("1", trip(route))
  expect filed.rides.map(ride => ride.amount) == [200, 210, 150]
  expect filed.amount == 560

  expect register.put_pass(pass("P", [leg("Main", "A", "B")])) == [change("1", 560, 360)]
  stated = register.statement("Sato", "1")
  expect stated.rides.map(ride => ride.amount) == [150, 210, 0]
  expect stated.ordinary_fare == 560
}

test "a trip may end where it began, and is paid nothing if it's all covered" {
  var register = new_register()
  route = [leg("Main", "A", "C"), leg("Sub", "C", "A")]
  expect register.put_claim("1", trip(route)).amount == 410
  expect register.put_pass(pass("P", route)) == [change("1", 410, 0)]
}

test "a refusal names the first station that's repeated within a ride" {
  register = new_register()
  out = leg("Main", "A", "C")
  expect register.quote(trip([out, leg("Main", "C", "B")])) fails :trip_returns_to("B")

  second_returns = [out, leg("Sub", "C", "A"), leg("Sub", "A", "D")]
  expect register.quote(trip(second_returns)) fails :trip_returns_to("D")

  both_return = [out, leg("Main", "C", "A"), leg("Sub", "A", "B"), leg("Sub", "B", "D")]
  expect register.quote(trip(both_return)) fails :trip_returns_to("B")
}
