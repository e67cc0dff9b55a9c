// Compares searches and audits with a slow model, which lists every route and then sorts them.

import ../commuter { Register }
import ../rail/audit { Audit, Finding }
import ../rail/network { Direction, Line, Stop }
import ../rail/offer { Offer }
import ../rail/search { Search }
import ./model {
  Call, Day, Employee, Id, Km, LinePlan, Model, ModelClaim, RoutePlan, Track, all_tracks, date_of,
  expect_agreement, legs_of, lines_of, repeats_a_station,
}

type LegLimit = Int where 1 <= it <= 4
type RouteLimit = Int where 1 <= it <= 20

// A register in which Aoi has two passes and two claims. Fares needn't rise with distance.
data Setup {
  plans: [LinePlan; 4],
  east: [(Km, u8); 3],
  metro: [(Km, u8); 3],
  passes: [RoutePlan; 2],
  claims: [(Day, RoutePlan); 2],
  last_call: Call,
}

fn Setup.build(self, lines: [Line]) -> (Register, Model)? {
  if lines.is_empty() { return none }
  expect_agreement(lines, [
    :put_fares(:east, 1, @east),
    :put_fares(:metro, 1, @metro),
    :put_pass(:aoi, :first, 1, 4, @passes[0]),
    :put_pass(:aoi, :second, 1, 3, @passes[1]),
    :put_claim(:aoi, :second, @claims[0].0, @claims[0].1),
    :put_claim(:aoi, :first, @claims[1].0, @claims[1].1),
    @last_call,
  ])
}

// Returns each leg from a station that reaches no station twice.
fn legs_from(station: Str, tracks: [Track]) -> List<List<Track>> {
  var legs = List<List<Track>>()
  for first in tracks.filter(track => track.from == station) {
    var leg: List<Track> = [first]
    while not repeats_a_station(leg) {
      legs.push(leg)
      end = leg[leg.size - 1].to
      leg.push(
        tracks.first_where(
          next => next.from == end and next.line == first.line and next.direction == first.direction
        ) else break
      )
    }
  }

  legs
}

fn routes_from(station: Str, most_legs: Int, tracks: [Track]) -> List<List<Track>> {
  legs = legs_from(station, tracks)
  if most_legs == 1 { return legs }
  legs + legs.flat_map(leg => {
    routes_from(leg[leg.size - 1].to, most_legs - 1, tracks)
      .filter(rest => rest[0].line != leg[0].line and not repeats_a_station(leg + rest))
      .map(rest => leg + rest)
  })
}

// Returns every route that qualifies, best first.
fn all_offers(
  model: Model,
  employee: Employee,
  day: Day,
  to: Str,
  routes: [List<Track>],
) -> List<Offer> {
  var ranked = List<(Int, Int, Int, List<(Text, Text, Int)>, Offer)>()
  for tracks in routes {
    if tracks[tracks.size - 1].to != to { continue }
    statement = model.statement(employee, ModelClaim { day, tracks }) else continue
    route = legs_of(tracks)
    names =
      route.map(leg => (leg.line, leg.to, if leg.direction == Direction.forward { 1 } else { 2 }))
    meters = tracks.sum(track => track.meters)
    ranked.push((statement.amount, route.size, meters, names, Offer { route, statement }))
  }

  ranked.sort_by(entry => (entry.0, entry.1, entry.2, entry.3))
  ranked.map(entry => entry.4)
}

// Avoids the line with this number, if there is one.
fn avoiding(model: Model, number: u8) -> List<Text> {
  model.lines.filter(line => line.name == "line {number % 8}").map(line => line.name)
}

fn tracks_without(model: Model, avoided_lines: [Text]) -> List<Track> {
  all_tracks(model.lines).filter(track => not avoided_lines.has(track.line))
}

// Compares the searches from one station, which `start` picks, to each of the others.
fn expect_same_routes(
  register: Register,
  model: Model,
  day: Day,
  start: u8,
  most_legs: LegLimit,
  most_routes: RouteLimit,
  avoided_lines: [Text],
) {
  stations = Set.of(all_tracks(model.lines).map(track => track.to)).keys()
  from = stations[Int(start) % stations.size]
  routes = routes_from(from, most_legs, tracks_without(model, avoided_lines))
  for to in stations.filter(station => station != from) {
    search = Search {
      employee: "aoi",
      date: date_of(day),
      from,
      to,
      most_legs,
      most_routes,
      avoided_lines,
    }

    expect register.search(search)
      == all_offers(model, :aoi, day, to, routes).first_items(most_routes)
  }
}

test "a search gives the model's best routes" (
  setup: Setup,
  day: Day,
  start: u8,
  most_legs: LegLimit,
  most_routes: RouteLimit,
  line: u8,
) {
  (register, model) = setup.build(lines_of(setup.plans)) else return
  expect_same_routes(register, model, day, start, most_legs, most_routes, avoiding(model, line))
}

// A line that runs beside the others. Its stops are a kilometer apart, or a meter more.
data Service { is_east: Bool, is_longer: Bool, skipped: [u8; 2] }

fn corridor_of(services: [Service]) -> List<Line> {
  List.filled_by(services.size, number => {
    service = services[number]
    var stops = List<Stop>()
    for at, station in ["g", "c", "a", "f", "b", "e", "d"] {
      if service.skipped.any(skipped => skipped % 16 == at) { continue }
      stops.push(Stop { station, meters: u32(at * if service.is_longer { 1001 } else { 1000 }) })
    }

    Line { name: "line {number}", operator: if service.is_east { "East" } else { "Metro" }, stops }
  })
}

// Here many routes tie, and far more qualify than are asked for, so most are turned back from.
test "it gives them along a corridor too" (
  setup: Setup,
  services: [Service; 3],
  day: Day,
  start: u8,
  most_routes: RouteLimit,
) {
  (register, model) = setup.build(corridor_of(services)) else return
  expect_same_routes(register, model, day, start, 4, most_routes, [])
}

test "an audit lists the claims for which the model has a cheaper route" (
  setup: Setup,
  days: (Day, Day),
  most_legs: LegLimit,
  line: u8,
) {
  (register, model) = setup.build(lines_of(setup.plans)) else return
  avoided_lines = avoiding(model, line)
  tracks = tracks_without(model, avoided_lines)
  (first_day, last_day) = (min(days.0, days.1), max(days.0, days.1))
  for employee in Employee.all {
    var expected = List<Finding>()
    for id in Id.all {
      filed = model.claims.get((employee, id)) else continue
      amount = model.amount(employee, filed) else panic("a filed claim has a fare")
      routes = routes_from(filed.tracks[0].from, most_legs, tracks)
      offers =
        all_offers(model, employee, filed.day, filed.tracks[filed.tracks.size - 1].to, routes)
      if first_day <= filed.day <= last_day
          and offers.first() is some(cheaper)
          and cheaper.statement.amount < amount {
        expected.push(Finding { claim_id: id.name, amount, cheaper })
      }
    }

    audit = Audit {
      employee: employee.name,
      first_day: date_of(first_day),
      last_day: date_of(last_day),
      most_legs,
      avoided_lines,
    }

    expect register.audit(audit) == expected
  }
}
