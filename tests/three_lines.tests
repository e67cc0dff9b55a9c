// A railway whose fares are in single yen. The distances are in kilometers.
//
//   Main (East)   A 2 B 3 C 3 D 4 E
//   Sub  (Metro)  D 2 F 4 G
//   Port (Bay)    A ---- 9 ---- D

import ../commuter { Register }
import ../rail/fares { FareTable }
import ../rail/helpers { fare_table, leg, line, pass, trip }
import ../rail/journey { Trip }

pub fn east_fares(first_fare: u32) -> FareTable {
  fare_table("East", "2026-04-01", [(3, first_fare), (6, 163), (10, 208), (15, 406)])
}

pub fn new_register() -> Register {
  var register = Register.new([
    line("Main", "East", [("A", 0), ("B", 2000), ("C", 5000), ("D", 8000), ("E", 12_000)]),
    line("Sub", "Metro", [("D", 0), ("F", 2000), ("G", 6000)]),
    line("Port", "Bay", [("A", 0), ("D", 9000)]),
  ])

  _ = register.put_fares(east_fares(142))
  _ = register.put_fares(fare_table("Metro", "2026-04-01", [(4, 171), (10, 209)]))
  _ = register.put_fares(fare_table("Bay", "2026-04-01", [(10, 145)]))
  register
}

pub fn register_with_main_pass(from: Str, to: Str) -> Register {
  var register = new_register()
  _ = register.put_pass(pass("main", [leg("Main", from, to)]))
  register
}

pub fn on_main(from: Str, to: Str) -> Trip { trip([leg("Main", from, to)]) }
