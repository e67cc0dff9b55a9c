// Audits of the claims that have been filed.

import ../commuter { Register }
import ../rail/audit { Audit }
import ../rail/helpers { audit_of, backward, day, fare_table, forward, leg, pass, trip }
import ../rail/network { Leg }
import ./four_lines { new_register }

const spring: Audit = audit_of("2026-04-01", "2026-05-31")

const first_claim: (Text, Int, List<Leg>, Int) = ("1", 200, [forward("Main", "A", "D")], 150)
const tenth_claim: (Text, Int, List<Leg>, Int) = ("10", 210, [backward("Main", "D", "A")], 150)

fn register_with_claims() -> Register {
  var register = new_register()
  _ = register.put_pass(pass("P", [leg("Main", "A", "C")]))
  out = [leg("Rapid", "A", "D")]
  back = [forward("Ring", "D", "B"), leg("Main", "B", "A")]

  // They're filed out of order.
  _ = register.put_claim("10", trip(back, "2026-04-30"))
  _ = register.put_claim("1", trip(out))
  _ = register.put_claim("2", trip([leg("Main", "A", "D")]))
  _ = register.put_claim("3", trip(out, "2026-05-01"))
  _ = register.put_claim("4", trip(out[..] + back))
  register
}

fn listed(register: Register, wanted: Audit) -> List<(Text, Int, List<Leg>, Int)> {
  register.audit(wanted).map(
    found => (found.claim_id, found.amount, found.cheaper.route, found.cheaper.statement.amount)
  )
}

test "an audit lists the claims that had a cheaper route, and they're still paid as filed" {
  register = register_with_claims()
  expect listed(register, spring) == [first_claim, tenth_claim]
  expect listed(register, Audit { ..spring, employee: "Ito" }) == []
  expect ["1", "2", "3", "10", "4"].map(id => register.statement("Sato", id).amount)
    == [200, 150, 200, 210, 410]
}

test "an audit includes its first and last days" {
  register = register_with_claims()
  last = day("2026-04-30")
  expect listed(register, Audit { ..spring, last_day: last }) == [first_claim, tenth_claim]
  expect listed(register, Audit { ..spring, last_day: day("2026-04-29") }) == [first_claim]
  expect listed(register, Audit { ..spring, first_day: last, last_day: last }) == [tenth_claim]
}

test "an audit's limits apply to the routes that it offers, and not to the claims" {
  register = register_with_claims()
  expect listed(register, Audit { ..spring, avoided_lines: ["Main"] })
    == [("10", 210, [backward("Rapid", "D", "A")], 200)]
  expect listed(register, Audit { ..spring, most_legs: 1 }) == [first_claim, tenth_claim]
  expect listed(register, Audit { ..spring, avoided_lines: ["Main", "Rapid"] }) == []
}

test "an audit goes by the passes that there are now" {
  var register = register_with_claims()
  _ = register.remove_pass("Sato", "P")
  expect listed(register, spring) == [("10", 360, [backward("Rapid", "D", "A")], 200)]
}

test "an audit says nothing of a misspelled employee, or of a line that has no fares" {
  var register = new_register()
  _ = register.put_claim("1", trip([leg("Main", "A", "D")]))
  expect listed(register, spring) == []

  _ = register.put_fares(fare_table("Bay", "2026-04-01", [(3, 100)]))
  expect listed(register, spring) == [("1", 200, [forward("Port", "A", "D")], 100)]
  expect listed(register, Audit { ..spring, employee: "Sato " }) == []
}

test "an audit may offer a route that skips where the claim went" {
  var register = new_register()
  _ = register.put_claim("1", trip([forward("Ring", "B", "D"), leg("Rapid", "D", "A")]))
  expect listed(register, spring) == [("1", 410, [backward("Main", "B", "A")], 150)]
}

test "an audit with no claims still checks its arguments" {
  register = register_with_claims()
  ito = Audit { ..spring, employee: "Ito" }
  (first, last) = (day("2026-04-30"), day("2026-04-01"))
  expect register.audit(Audit {
    ..ito,
    first_day: first,
    last_day: last,
  }) fails :audit_ends_before_start(_, _)

  expect register.audit(Audit { ..ito, most_legs: 0 }) fails :limit_out_of_range(:legs, 0)
  expect register.audit(Audit { ..ito, most_legs: 5 }) fails :limit_out_of_range(:legs, 5)
  expect register.audit(Audit { ..ito, avoided_lines: ["Nope"] }) fails :unknown_line("Nope")
  expect register.audit(Audit { ..ito, employee: "", most_legs: 5 }) fails :empty_name(:employee)
}
