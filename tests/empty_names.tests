import ../commuter { Register }
import ../rail/coverage { Pass }
import ../rail/helpers { day, fare_table, leg, line, pass, trip }
import ../rail/journey { Trip }
import ../rail/network { Leg, Line }
import ./two_lines { main_line, new_register }

fn a_to_c() -> List<Leg> { [leg("Main", "A", "C")] }

test "a claim needs an id, and one space will do" {
  var register = new_register()
  expect register.put_claim("", trip(a_to_c())) fails :empty_name(:claim_id)
  expect register.statement("Sato", "") fails :unknown_claim("Sato", "")
  expect register.put_claim(" ", trip(a_to_c())).amount == 200
}

test "a claim or a quote needs an employee" {
  var register = new_register()
  unnamed = Trip { ..trip(a_to_c()), employee: "" }
  expect register.put_claim("1", unnamed) fails :empty_name(:employee)
  expect register.quote(unnamed) fails :empty_name(:employee)
}

test "a pass needs an id and an employee" {
  var register = new_register()
  unnamed = Pass { ..pass("P", a_to_c()), employee: "" }
  expect register.put_claim("1", trip(a_to_c())).amount == 200
  expect register.put_pass(pass("", a_to_c())) fails :empty_name(:pass_id)
  expect register.put_pass(unnamed) fails :empty_name(:employee)
  expect register.statement("Sato", "1").amount == 200
}

test "a line needs a name, an operator and a name for each station" {
  unnamed_stop = line("Main", "East", [("A", 0), ("", 2000), ("C", 5000)])
  expect Register.new([Line { ..main_line(), name: "" }]) fails :empty_name(:line)
  expect Register.new([Line { ..main_line(), operator: "" }]) fails :empty_name(:operator("Main"))
  expect Register.new([unnamed_stop]) fails :empty_name(:station("Main"))
}

test "an empty name comes before any other refusal" {
  var register = new_register()
  unnamed = Trip { ..trip([]), employee: "" }
  expect register.put_claim("1", unnamed) fails :empty_name(:employee)
  expect register.quote(unnamed) fails :empty_name(:employee)
  expect register.put_claim("", trip([])) fails :empty_name(:claim_id)

  backward = Pass { ..pass("", []), last_day: day("2026-03-31") }
  expect register.put_pass(backward) fails :empty_name(:pass_id)
  expect Register.new([main_line(), main_line(), line("", "East", [])]) fails :empty_name(:line)
}

test "elsewhere, an empty name is refused as any unknown one is" {
  var register = new_register()
  _ = register.put_pass(pass("P", a_to_c()))
  _ = register.put_claim("1", trip(a_to_c()))

  expect register.quote(trip([leg("", "A", "C")])) fails :unknown_line("")
  expect register.put_claim("1", trip([leg("Main", "", "C")])) fails :not_on_line("Main", "")
  expect register.put_pass(pass("P", [leg("Main", "A", "")])) fails :not_on_line("Main", "")
  expect register.put_fares(fare_table("", "2026-04-01", [(3, 150)])) fails :unknown_operator("")
  expect register.remove_fares("", day("2026-04-01")) fails :unknown_fare_table("", _)
  expect register.remove_pass("", "P") fails :unknown_pass("", "P")
  expect register.remove_pass("Sato", "") fails :unknown_pass("Sato", "")
  expect register.remove_claim("", "1") fails :unknown_claim("", "1")
  expect register.remove_claim("Sato", "") fails :unknown_claim("Sato", "")
  expect register.statement("", "1") fails :unknown_claim("", "1")
}

test "no name is trimmed" {
  var register = Register.new([line(" ", " ", [(" ", 0), ("  ", 2000)])])
  route = [leg(" ", " ", "  ")]
  _ = register.put_fares(fare_table(" ", "2026-04-01", [(3, 150)]))
  _ = register.put_pass(Pass { ..pass(" ", route), employee: " " })
  expect register.quote(Trip { ..trip(route), employee: " " }).amount == 0
  expect register.quote(Trip { ..trip(route), employee: "  " }).amount == 150
}
