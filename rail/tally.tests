import ./coverage { Coverage, covered_sections }
import ./fares { Fares }
import ./helpers { fare_table, leg, pass, trip }
import ./journey { Journey }
import ./pricing { price }
import ./sample { lines }

type Yen = u32 where it <= 500

test "a tally ends at the price, and its least amount is never more" (
  east: [Yen; 3],
  metro: [Yen; 2],
  covered: [Bool; 3],
) {
  network = Network.new(lines())
  fares = Fares.new()
    .with_table(fare_table("East", "2026-01-01", [(2, east[0]), (6, east[1]), (9, east[2])]))
    .with_table(fare_table("Metro", "2026-01-01", [(2, metro[0]), (4, metro[1])]))
  var passes = List<Coverage>()
  for at, part in [
    leg("main", "Aoba", "Biwa"),
    leg("main", "Biwa", "Chiyo"),
    leg("subway", "Fuji", "Daigo"),
  ] {
    if covered[at] { passes.push(Coverage.of(pass("{at}", [part]), network)) }
  }

  journey = trip([leg("main", "Aoba", "Daigo"), leg("subway", "Daigo", "Biwa")])
  amount = price(Journey.of(journey, network), passes, fares).amount
  tariff = Tariff { network, fares, passes, date: journey.date }
  var tally = Tally {}
  for hop in network.trace(journey.route) {
    tally = try tally.after(hop, covered_sections(tariff.date, passes).has(hop.section), tariff)
    expect (try tally.least_amount()) <= amount
  }

  expect tally.amount() == amount
}
