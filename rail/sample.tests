// An invented railway that the tests share. The distances are in kilometers.
//
//   main   (East)   Aoba 2 Biwa 3 Chiyo 4 Daigo 5 Ebisu
//   rapid  (East)          Biwa ---- 6 ---- Daigo
//   subway (Metro)         Biwa 2 Fuji 2 Daigo 3 Gion
//   ring   (Metro)  Gion 1 Hino 2 Ise 3 Joto 4 Gion

import time { Date }
import ./fares { Band, FareTable }
import ./coverage { Pass }
import ./journey { Trip }
import ./network { Leg, Line, Stop }

pub fn line(name: Str, operator: Str, stops: [(Str, u32)]) -> Line {
  Line { name, operator, stops: stops.map(((station, km)) => Stop { station, meters: km * 1000 }) }
}

pub fn lines() -> List<Line> {
  [
    line("main", "East", [("Aoba", 0), ("Biwa", 2), ("Chiyo", 5), ("Daigo", 9), ("Ebisu", 14)]),
    line("rapid", "East", [("Biwa", 0), ("Daigo", 6)]),
    line("subway", "Metro", [("Biwa", 0), ("Fuji", 2), ("Daigo", 4), ("Gion", 7)]),
    line("ring", "Metro", [("Gion", 0), ("Hino", 1), ("Ise", 3), ("Joto", 6), ("Gion", 10)]),
  ]
}

pub fn leg(name: Str, from: Str, to: Str) -> Leg { Leg { line: name, from, to } }

pub fn day(text: Str) -> Date { Date.read(text) else panic("{text} isn't a date") }

// Each band is given as kilometers and yen.
pub fn fare_table(operator: Str, first_day: Str, bands: [(u32, u32)]) -> FareTable {
  FareTable {
    operator,
    first_day: day(first_day),
    bands: bands.map(((km, yen)) => Band { up_to_meters: km * 1000, yen }),
  }
}

pub fn east_fares() -> FareTable {
  fare_table("East", "2026-01-01", [(3, 150), (6, 190), (10, 230), (15, 320)])
}

pub fn metro_fares() -> FareTable { fare_table("Metro", "2026-01-01", [(6, 180), (20, 210)]) }

// Aoi's pass for the second quarter of 2026.
pub fn pass(id: Str, route: [Leg]) -> Pass {
  Pass { employee: "aoi", id, first_day: day("2026-04-01"), last_day: day("2026-06-30"), route }
}

pub fn trip(date: Str, route: [Leg]) -> Trip { Trip { employee: "aoi", date: day(date), route } }
