// Compares the register with a slow model that's written from SPEC.md and NOTES.md, and that calls
// none of the library's code.

import time { Date }
import ../commuter { Register }
import ../rail/account { Change }
import ../rail/coverage { Pass }
import ../rail/fares { FareTable }
import ../rail/helpers
import ../rail/journey { Trip }
import ../rail/network { Direction, Leg, Line, Stop }
import ../rail/sample
import ../rail/scale { Band }
import ../rail/statement { RideStatement, Statement, Stretch }

// There are few of each of these, so that calls often meet.
pub type Employee = aoi | ben
pub type Id = first | second
pub type Operator = east | metro
pub type Day = Int where 1 <= it <= 4
pub type Km = Int where 1 <= it <= 12

// A line, given as its stations and the distance from each to the next. With so few stations, lines
// often run side by side.
pub data LinePlan { operator: Operator, stops: [(Station, Gap); 6], is_loop: Bool }
pub type Station = aoba | biwa | chiyo | daigo | ebisu | fuji

// Bands end at whole kilometers, so these add up to distances on either side of a band's limit.
pub table Gap | meters: u32 {
  tiny        | 1
  just_under  | 999
  one_km      | 1000
  three_km    | 3000
}

// A plan's repeated stations are skipped, and so is a plan that's left with only one.
pub fn lines_of(plans: [LinePlan]) -> List<Line> {
  var lines = List<Line>()
  for number, plan in plans {
    var stops = List<Stop>(), meters = u32(number * 500)
    for (station, gap) in plan.stops {
      if stops.any(stop => stop.station == station.name) { continue }
      stops.push(Stop { station: station.name, meters })
      meters += gap.meters
    }

    if stops.size < 2 { continue }
    if plan.is_loop { stops.push(Stop { station: stops[0].station, meters }) }
    lines.push(Line { name: "line {number}", operator: name_of(plan.operator), stops })
  }

  lines
}

// A route, given as a choice of track at each station.
pub data RoutePlan { choices: [u8; 6], length: Length, revisits: Revisits = :nowhere }
pub type Length = Int where 1 <= it <= 6

// Where a route may come back to a station.
pub type Revisits = on_another_ride | nowhere | anywhere

// A call that changes the register.
pub type Call =
  | put_pass(Employee, Id, Day, Day, RoutePlan)
  | remove_pass(Employee, Id)
  | put_claim(Employee, Id, Day, RoutePlan)
  | remove_claim(Employee, Id)
  | put_fares(Operator, Day, [(Km, u8); 3])
  | remove_fares(Operator, Day)

// Its stations don't identify a track, since both halves of a two-station loop have the same ones.
pub data Track {
  line: Text,
  position: Int,
  operator: Text,
  from: Text,
  to: Text,
  meters: Int,
  direction: Direction,
}

pub fn all_tracks(lines: [Line]) -> List<Track> {
  var tracks = List<Track>()
  for line in lines {
    for at in 1..line.stops.size {
      (a, b) = (line.stops[at - 1], line.stops[at])
      track = Track {
        line: line.name,
        position: at,
        operator: line.operator,
        from: a.station,
        to: b.station,
        meters: b.meters - a.meters,
        direction: :forward,
      }

      tracks.push(track)
      tracks.push(Track { ..track, from: b.station, to: a.station, direction: :backward })
    }
  }

  tracks
}

// The route stops early at a dead end.
fn RoutePlan.tracks(self, lines: [Line]) -> List<Track> {
  var route = List<Track>(), options = all_tracks(lines)
  for choice in @choices[..@length] {
    if options.is_empty() { break }
    chosen = options[Int(choice) % options.size]
    route.push(chosen)
    options = all_tracks(lines).filter(next => next.from == chosen.to and @allows(route + [next]))
  }

  route
}

fn RoutePlan.allows(self, route: [Track]) -> Bool {
  match @revisits {
    :on_another_ride => not has_returning_ride(route)
    :nowhere => not repeats_a_station(route)
    :anywhere => true
  }
}

pub fn repeats_a_station(tracks: [Track]) -> Bool {
  stations = tracks.map(track => track.to) + [tracks[0].from]
  Set.of(stations).size < stations.size
}

fn has_returning_ride(tracks: [Track]) -> Bool {
  tracks.chunks_by(track => track.operator[..]).any(ride => repeats_a_station(ride))
}

// A leg ends where the route changes lines or turns back, and before it completes a lap of a loop.
pub fn legs_of(tracks: [Track]) -> List<Leg> {
  var legs = List<Leg>()
  for track in tracks {
    if legs.last() is some(leg)
        and leg.line == track.line
        and leg.direction == track.direction
        and leg.from != track.to {
      legs[legs.size - 1].to = track.to
    } else {
      legs.push(Leg {
        line: track.line,
        from: track.from,
        to: track.to,
        direction: track.direction,
      })
    }
  }

  legs
}

pub data ModelPass { first_day: Day, last_day: Day, tracks: List<Track> }
pub data ModelClaim { day: Day, tracks: List<Track> }

pub data Model {
  lines: List<Line>,
  passes: Map<(Employee, Id), ModelPass> = Map(),
  claims: Map<(Employee, Id), ModelClaim> = Map(),
  tables: Map<(Text, Int), List<Band>> = Map(),
}

fn Model.fare(self, operator: Text, day: Day, meters: Int) -> Int? {
  for first_day in reverse 1..=day {
    bands = @tables.get((operator, first_day)) else continue
    for band in bands {
      if band.up_to_meters >= meters { return Int(band.yen) }
    }

    return none
  }

  none
}

fn Model.is_free(self, employee: Employee, day: Day, track: Track) -> Bool {
  @passes.any(
    ((holder, _), pass) => holder == employee
      and pass.first_day <= day
      and day <= pass.last_day
      and pass.tracks.any(own => own.line == track.line and own.position == track.position)
  )
}

fn Model.ticket(self, day: Day, tracks: [Track]) -> Stretch? {
  meters = tracks.sum(track => track.meters)
  fare = u32(try @fare(tracks[0].operator, day, meters))
  Stretch { from: tracks[0].from, to: tracks[tracks.size - 1].to, meters, fare }
}

// Returns none if a ride has no fare.
pub fn Model.statement(self, employee: Employee, filed: ModelClaim) -> Statement? {
  var statement = Statement { amount: 0, ordinary_fare: 0, rides: [] }
  for ride in filed.tracks.chunks_by(track => track.operator[..]) {
    whole = try @ticket(filed.day, ride)
    var uncovered = List<Stretch>()
    for part in ride.chunks_by(track => @is_free(employee, filed.day, track)) {
      if @is_free(employee, filed.day, part[0]) { continue }
      uncovered.push(try @ticket(filed.day, part))
    }

    var amount = u32(min(uncovered.sum(ticket => ticket.fare), whole.fare))
    if 0 < ride.count(track => @is_free(employee, filed.day, track)) < ride.size {
      while amount % 10 != 0 and amount < whole.fare { amount += 1 }
    }

    statement.amount += amount
    statement.ordinary_fare += whole.fare
    statement.rides.push(RideStatement { operator: ride[0].operator, whole, uncovered, amount })
  }

  statement
}

pub fn Model.amount(self, employee: Employee, filed: ModelClaim) -> Int? {
  @statement(employee, filed)?.amount
}

// Returns the model after a call, or none if the call should be refused.
fn Model.after(self, call: Call) -> Model? {
  var next = copy self
  match call {
    :put_pass(employee, id, first_day, last_day, plan) => {
      if first_day > last_day { return none }
      next.passes[(employee, id)] = ModelPass { first_day, last_day, tracks: plan.tracks(@lines) }
    }
    :remove_pass(employee, id) => _ = try next.passes.swap_remove((employee, id))
    :put_claim(employee, id, day, plan) => {
      tracks = plan.tracks(@lines)
      if has_returning_ride(tracks) { return none }
      next.claims[(employee, id)] = ModelClaim { day, tracks }
    }
    :remove_claim(employee, id) => _ = try next.claims.swap_remove((employee, id))
    :put_fares(operator, day, widths) => {
      if not @lines.any(line => line.operator == name_of(operator)) { return none }
      next.tables[(name_of(operator), day)] = bands_of(widths)
    }
    :remove_fares(operator, day) => _ = try next.tables.swap_remove((name_of(operator), day))
  }

  for (employee, _), filed in next.claims { _ = try next.amount(employee, filed) }
  next
}

// Filing or removing a claim isn't reported as a change.
fn changes_between(before: Model, after: Model) -> List<Change> {
  var changes = List<Change>()
  for employee in Employee.all {
    for id in Id.all {
      filed = before.claims.get((employee, id)) else continue
      old_amount = before.amount(employee, filed) else panic("a filed claim has a fare")
      if after.claims.get((employee, id)) != filed { continue }
      new_amount = after.amount(employee, filed) else panic("a filed claim has a fare")
      if old_amount == new_amount { continue }
      changes.push(Change { employee: employee.name, claim_id: id.name, old_amount, new_amount })
    }
  }

  changes
}

fn name_of(operator: Operator) -> Text {
  if operator is :east { "East" } else { "Metro" }
}

pub fn date_of(day: Day) -> Date { Date { year: 2026, month: 5, day } }

fn bands_of(widths: [(Km, u8)]) -> List<Band> {
  var bands = List<Band>(), reach = 0
  for (km, yen) in widths {
    reach += km * 1000
    bands.push(Band { up_to_meters: u32(reach), yen })
  }

  bands
}

fn apply(edit register: Register, lines: [Line], call: Call) -> List<Change> {
  match call {
    :put_pass(employee, id, first_day, last_day, plan) => register.put_pass(Pass {
      employee: employee.name,
      id: id.name,
      first_day: date_of(first_day),
      last_day: date_of(last_day),
      route: legs_of(plan.tracks(lines)),
    })
    :remove_pass(employee, id) => register.remove_pass(employee.name, id.name)
    :put_claim(employee, id, day, plan) => {
      trip = Trip {
        employee: employee.name,
        date: date_of(day),
        route: legs_of(plan.tracks(lines)),
      }

      filed = register.put_claim(id.name, trip)
      expect statement_if_filed(register, employee, id) == filed
      expect register.quote(trip) returns quoted and quoted == filed
      []
    }
    :remove_claim(employee, id) => {
      register.remove_claim(employee.name, id.name)
      []
    }
    :put_fares(operator, day, widths) => register.put_fares(FareTable {
      operator: name_of(operator),
      first_day: date_of(day),
      bands: bands_of(widths),
    })
    :remove_fares(operator, day) => register.remove_fares(name_of(operator), date_of(day))
  }
}

fn changes_unless_refused(edit register: Register, lines: [Line], call: Call) -> List<Change>? {
  apply(edit register, lines, call) catch _ { return none }
}

fn statement_if_filed(register: Register, employee: Employee, id: Id) -> Statement? {
  register.statement(employee.name, id.name) catch _ { return none }
}

// Starting with fares lets most of the generated claims be filed.
const opening_calls: List<Call> = [
  :put_fares(:east, 1, [(3, 150), (4, 190), (12, 250)]),
  :put_fares(:metro, 1, [(2, 90), (4, 200), (12, 210)]),
]

// Returns the register and the model as the calls leave them.
pub fn expect_agreement(lines: [Line], calls: [Call]) -> ignorable (Register, Model) {
  var register = Register.new(lines), model = Model { lines }
  for call in opening_calls + calls {
    next = model.after(call)
    expected = next.map(changed => changes_between(model, changed))
    expect changes_unless_refused(edit register, lines, call) == expected
    if next is some(changed) { model = changed }

    for employee in Employee.all {
      for id in Id.all {
        statement = if model.claims.get((employee, id)) is some(filed) {
          model.statement(employee, filed)
        } else {
          none
        }

        expect statement_if_filed(register, employee, id) == statement
      }
    }
  }

  (register, model)
}

test "the register agrees with the model after every call" (calls: List<Call>) {
  expect_agreement(sample.lines(), calls)
}

test "they agree on generated networks too" (plans: [LinePlan; 4], calls: List<Call>) {
  lines = lines_of(plans)
  if lines.is_empty() { return }
  expect_agreement(lines, calls)
}

// Generated calls seldom cut one ride into several stretches, so this does it on purpose.
test "they agree wherever two short passes cut a trip around a loop" {
  stops: [(Str, u32)] = [
    ("A", 0),
    ("B", 1000),
    ("C", 3000),
    ("D", 6000),
    ("E", 7000),
    ("F", 9000),
    ("A", 13_000),
  ]
  lines = [helpers.line("ring", "Metro", stops)]
  tracks = all_tracks(lines)
  trip = RoutePlan { choices: [u8(each(0..12)); 6], length: 5 }

  // These fares let two short stretches cost less than a through ticket, and three cost more.
  var calls: List<Call> = [
    :put_fares(:metro, 1, [(2, 90), (4, 120), (12, 250)]),
    :put_claim(:aoi, :first, 1, trip),
  ]

  for id in Id.all {
    start = tracks.find(trip.tracks(lines)[each(0..5)]) else panic("a route stays on the tracks")
    calls.push(:put_pass(:aoi, id, 1, 1, RoutePlan { choices: [u8(start); 6], length: each(1, 2) }))
  }

  expect_agreement(lines, calls)
}
