// A railway whose two operators both stop at A, B and C. The distances are in kilometers.
//
//   Main (East)   A 2 B 3 C
//   Sub  (Metro)  C 2.5 B 1.5 D 3 A

import ../commuter { Register }
import ../rail/coverage { Pass }
import ../rail/journey { Trip }
import ../rail/network { Leg, Line, Stop }
import ../rail/sample { day, fare_table, line }

pub fn main_line() -> Line { line("Main", "East", [("A", 0), ("B", 2), ("C", 5)]) }

pub fn new_register() -> Register {
  stops: List<Stop> = [
    Stop { station: "C", meters: 0 },
    Stop { station: "B", meters: 2500 },
    Stop { station: "D", meters: 4000 },
    Stop { station: "A", meters: 7000 },
  ]

  var register = Register.new([main_line(), Line { name: "Sub", operator: "Metro", stops }])
  _ = register.put_fares(fare_table("East", "2026-04-01", [(3, 150), (10, 200)]))
  _ = register.put_fares(fare_table("Metro", "2026-04-01", [(3, 170), (10, 210)]))
  register
}

// Sato's pass for April 2026.
pub fn pass(id: Str, route: [Leg]) -> Pass {
  Pass { employee: "Sato", id, first_day: day("2026-04-01"), last_day: day("2026-04-30"), route }
}

pub fn trip(route: [Leg]) -> Trip { Trip { employee: "Sato", date: day("2026-04-10"), route } }
