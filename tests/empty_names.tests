import ../commuter { Register }
import ../rail/coverage { Pass }
import ../rail/journey { Trip }
import ../rail/network { Leg, Line }
import ../rail/sample { leg, line }
import ./two_lines { main_line, new_register, pass, trip }

fn a_to_c() -> List<Leg> { [leg("Main", "A", "C")] }

test "a claim needs an id, and one space will do" {
  var register = new_register()
  expect register.put_claim("", trip(a_to_c())) fails _
  expect register.statement("Sato", "") fails :unknown_claim("Sato", "")
  expect register.put_claim(" ", trip(a_to_c())).amount == 200
}

test "a claim or a quote needs an employee" {
  var register = new_register()
  unnamed = Trip { ..trip(a_to_c()), employee: "" }
  expect register.put_claim("1", unnamed) fails _
  expect register.quote(unnamed) fails _
}

test "a pass needs an id and an employee" {
  var register = new_register()
  expect register.put_claim("1", trip(a_to_c())).amount == 200
  expect register.put_pass(pass("", a_to_c())) fails _
  expect register.put_pass(Pass { ..pass("P", a_to_c()), employee: "" }) fails _
  expect register.statement("Sato", "1").amount == 200
}

test "a line needs a name, an operator and a name for each station" {
  unnamed_stop = line("Main", "East", [("A", 0), ("", 2), ("C", 5)])
  expect Register.new([Line { ..main_line(), name: "" }]) fails _
  expect Register.new([Line { ..main_line(), operator: "" }]) fails _
  expect Register.new([unnamed_stop]) fails _
}
