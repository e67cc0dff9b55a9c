// A railway whose two operators both stop at A, B and C. The distances are in kilometers.
//
//   Main (East)   A 2 B 3 C
//   Sub  (Metro)  C 2.5 B 1.5 D 3 A

import ../commuter { Register }
import ../rail/helpers { fare_table, line }
import ../rail/network { Line }

pub fn main_line() -> Line { line("Main", "East", [("A", 0), ("B", 2000), ("C", 5000)]) }

pub fn new_register() -> Register {
  sub_line = line("Sub", "Metro", [("C", 0), ("B", 2500), ("D", 4000), ("A", 7000)])
  var register = Register.new([main_line(), sub_line])
  _ = register.put_fares(fare_table("East", "2026-04-01", [(3, 150), (10, 200)]))
  _ = register.put_fares(fare_table("Metro", "2026-04-01", [(3, 170), (10, 210)]))
  register
}
