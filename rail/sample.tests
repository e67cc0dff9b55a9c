// An invented railway that the tests share. The distances are in kilometers.
//
//   main   (East)   Aoba 2 Biwa 3 Chiyo 4 Daigo 5 Ebisu
//   rapid  (East)          Biwa ---- 6 ---- Daigo
//   subway (Metro)         Biwa 2 Fuji 2 Daigo 3 Gion
//   ring   (Metro)  Gion 1 Hino 2 Ise 3 Joto 4 Gion

import ./fares { FareTable }
import ./helpers { fare_table, line }
import ./network { Line }

pub fn lines() -> List<Line> {
  [
    line("main", "East", [
      ("Aoba", 0),
      ("Biwa", 2000),
      ("Chiyo", 5000),
      ("Daigo", 9000),
      ("Ebisu", 14_000),
    ]),
    line("rapid", "East", [("Biwa", 0), ("Daigo", 6000)]),
    line("subway", "Metro", [("Biwa", 0), ("Fuji", 2000), ("Daigo", 4000), ("Gion", 7000)]),
    line("ring", "Metro", [
      ("Gion", 0),
      ("Hino", 1000),
      ("Ise", 3000),
      ("Joto", 6000),
      ("Gion", 10_000),
    ]),
  ]
}

pub fn east_fares() -> FareTable {
  fare_table("East", "2026-01-01", [(3, 150), (6, 190), (10, 230), (15, 320)])
}

pub fn metro_fares() -> FareTable { fare_table("Metro", "2026-01-01", [(6, 180), (20, 210)]) }
