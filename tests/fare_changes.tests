// An operator's table applies from its first day until its next one starts.

import ../rail/helpers { audit_of, between, change, day, fare_table, forward, leg, trip }
import ./three_lines { new_register, on_main, register_with_main_pass }

test "a table changes a claim's later ride, if it has started by the trip's date" {
  var register = new_register()
  expect register.put_claim("1", trip([leg("Main", "A", "D"), leg("Sub", "D", "G")])).amount == 417
  expect register.put_fares(fare_table("Metro", "2026-04-11", [(10, 300)])) == []
  expect register.put_fares(fare_table("Metro", "2026-04-10", [(10, 220)]))
    == [change("1", 417, 428)]
  expect register.remove_fares("Metro", day("2026-04-10")) == [change("1", 428, 417)]
}

test "a table can't be removed while the one before it is too short for a claim" {
  var register = new_register()
  _ = register.put_fares(fare_table("East", "2026-04-05", [(6, 163)]))
  _ = register.put_fares(fare_table("East", "2026-04-08", [(10, 230)]))
  expect register.put_claim("1", on_main("A", "D")).amount == 230
  expect register.remove_fares("East", day("2026-04-08")) fails :claim_needs_fare("Sato", "1")
  expect register.remove_fares("East", day("2026-04-05")) == []
  expect register.remove_fares("East", day("2026-04-08")) == [change("1", 230, 208)]
}

test "an audit goes by the fares on each claim's own date" {
  var register = new_register()
  _ = register.put_fares(fare_table("Bay", "2026-04-20", [(10, 250)]))
  (by_main, by_port) = ([forward("Main", "A", "D")], [forward("Port", "A", "D")])
  _ = register.put_claim("1", trip(by_main, "2026-04-19"))
  _ = register.put_claim("2", trip(by_main, "2026-04-20"))
  _ = register.put_claim("3", trip(by_port, "2026-04-19"))
  _ = register.put_claim("4", trip(by_port, "2026-04-20"))

  listed = register.audit(audit_of("2026-04-01", "2026-04-30")).map(
    found => (found.claim_id, found.amount, found.cheaper.route, found.cheaper.statement.amount)
  )
  expect listed == [("1", 208, by_port, 145), ("4", 250, by_main, 208)]
}

test "a search leaves out a covered ride from the day that it has no fare" {
  var register = register_with_main_pass("A", "D")
  _ = register.put_fares(fare_table("East", "2026-04-20", [(6, 163)]))
  by_main = [forward("Main", "A", "D"), forward("Sub", "D", "G")]
  by_port = [forward("Port", "A", "D"), forward("Sub", "D", "G")]

  before = register.search(between("A", "G", "2026-04-19"))
  expect before.map(offer => (offer.route, offer.statement.amount))
    == [(by_main, 209), (by_port, 354)]
  expect register.search(between("A", "G", "2026-04-20")) == before[1..]
}
