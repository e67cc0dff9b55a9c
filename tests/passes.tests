// Passes that overlap, and a pass's dates.

import ../rail/helpers { change, leg, pass, trip }
import ./three_lines { new_register, on_main }

test "track that two passes cover stays free until both are removed" {
  var register = new_register()
  _ = register.put_pass(pass("P", [leg("Main", "A", "C")]))
  _ = register.put_pass(pass("Q", [leg("Main", "B", "D")]))
  expect register.put_claim("1", on_main("B", "C")).amount == 0
  expect register.put_claim("2", on_main("A", "D")).amount == 0
  expect register.remove_pass("Sato", "P") == [change("2", 0, 150)]
  expect register.remove_pass("Sato", "Q") == [change("1", 0, 142), change("2", 150, 208)]
}

test "a pass for a leap day counts on that day alone" {
  var register = new_register()
  _ = register.put_pass(pass("P", [leg("Main", "A", "D")], "2028-02-29", "2028-02-29"))
  back = [leg("Main", "D", "A")]
  expect register.quote(trip(back, "2028-02-28")).amount == 208
  expect register.quote(trip(back, "2028-02-29")).amount == 0
  expect register.quote(trip(back, "2028-03-01")).amount == 208
}
