// A railway with four ways from A to D. The distances are in kilometers.
//
//   Main  (East)   A 2 B 3 C 3 D
//   Rapid (East)   A ---- 7 ---- D
//   Ring  (Metro)  B 1.5 E 2.5 D 2 F 2 B
//   Port  (Bay)    A 1 G 1.5 D, which has no fares

import ../commuter { Register }
import ../rail/helpers { fare_table, line }

pub fn new_register() -> Register {
  var register = Register.new([
    line("Main", "East", [("A", 0), ("B", 2000), ("C", 5000), ("D", 8000)]),
    line("Rapid", "East", [("A", 0), ("D", 7000)]),
    line("Ring", "Metro", [("B", 0), ("E", 1500), ("D", 4000), ("F", 6000), ("B", 8000)]),
    line("Port", "Bay", [("A", 0), ("G", 1000), ("D", 2500)]),
  ])

  _ = register.put_fares(fare_table("East", "2026-04-01", [(3, 150), (10, 200)]))
  _ = register.put_fares(fare_table("Metro", "2026-04-01", [(3, 170), (10, 210)]))
  register
}
