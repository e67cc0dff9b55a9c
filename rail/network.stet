// The rail network, and the sections of it that a route passes over.

import ./problem { Problem }

// A station on a line, and how far along the line it is.
pub data Stop { station: Text, meters: u32 }

// Lines meet at stations that have the same name. A line whose last stop is its first is a loop.
pub data Line { name: Text, operator: Text, stops: List<Stop> }

// Forward is the order of a line's stops.
pub type Direction = forward | backward

// A part of a route that stays on one line. Only a leg on a loop needs its direction.
pub data Leg { line: Text, from: Text, to: Text, direction: Direction? = none }

// The track between two neighboring stops of one line. Two lines that join the same stations have
// different sections, which is why a pass for one of them is no good on the other.
pub type SectionId = index of Network.sections

type Section { operator: Text, from: Text, to: Text, meters: u32 }

// One passage over a section.
pub data Hop { section: SectionId, direction: Direction, meters: u32 }

// A line's sections are numbered consecutively, and the one at position n starts at stop n.
type Layout { first_section: Size, positions: Map<Text, Size>, is_loop: Bool }

pub type Network { sections: List<Section>, layouts: Map<Text, Layout> }

pub fn Network.new(lines: [Line]) -> Network fails Problem {
  var network = Network { sections: [], layouts: Map() }
  for line in lines { network.add_line(line) }
  network
}

fn Network.add_line(edit self, line: Line) fails Problem {
  if @layouts.has(line.name) { fail :duplicate_line(line.name) }
  if line.stops.size < 2 { fail :too_few_stops(line.name) }

  is_loop = line.stops[0].station == line.stops[line.stops.size - 1].station
  station_count = if is_loop { line.stops.size - 1 } else { line.stops.size }
  if station_count < 2 { fail :too_few_stops(line.name) }

  var positions = Map<Text, Size>()
  for position, stop in line.stops[..station_count] {
    if positions.has(stop.station) { fail :repeated_station(line.name, stop.station) }
    positions[stop.station] = position
  }

  @layouts[line.name] = Layout { first_section: @sections.size, positions, is_loop }
  for position in 1..line.stops.size {
    from = line.stops[position - 1]
    to = line.stops[position]
    if to.meters <= from.meters { fail :stops_out_of_order(line.name, to.station) }
    meters = to.meters - from.meters
    @sections.push(Section { operator: line.operator, from: from.station, to: to.station, meters })
  }
}

// Returns the hops of a route, in the order of travel.
pub fn Network.trace(self, route: [Leg]) -> List<Hop> fails Problem {
  if route.is_empty() { fail :empty_route }

  var hops = List<Hop>()
  for at, leg in route {
    if at > 0 and route[at - 1].to != leg.from {
      fail :legs_do_not_join(route[at - 1].to, leg.from)
    }

    hops.append(@trace_leg(leg))
  }

  hops
}

fn Network.trace_leg(self, leg: Leg) -> List<Hop> fails Problem {
  layout = @layouts.get(leg.line) else fail :unknown_line(leg.line)
  from = layout.positions.get(leg.from) else fail :not_on_line(leg.line, leg.from)
  to = layout.positions.get(leg.to) else fail :not_on_line(leg.line, leg.to)
  if from == to { fail :empty_leg(leg.from) }

  // Positions wrap around, which only a leg on a loop can make them do.
  station_count = layout.positions.size
  direction = direction_of(leg, layout.is_loop, from < to)
  hop_count = (if direction is :forward { to - from } else { from - to }).floor_mod(station_count)
  List.filled_by(hop_count, step => {
    position = if direction is :forward { from + step } else { from - step - 1 }
    section = SectionId.at(@sections, layout.first_section + position.floor_mod(station_count))
    Hop { section, direction, meters: @sections[section].meters }
  })
}

fn direction_of(leg: Leg, is_loop: Bool, ends_further_along: Bool) -> Direction fails Problem {
  // Guessing the way around a loop could count a pass on track that it doesn't cover.
  if is_loop { return leg.direction else fail :direction_needed(leg.line) }

  direction: Direction = if ends_further_along { :forward } else { :backward }
  if leg.direction is some(given) and given != direction { fail :wrong_direction(leg.line) }
  direction
}

pub fn Network.has_operator(self, operator: Str) -> Bool {
  @sections.any(section => section.operator == operator)
}

pub fn Network.operator_of(self, hop: Hop) -> Str { @sections[hop.section].operator }

pub fn Network.start_of(self, hop: Hop) -> Str {
  if hop.direction is :forward { @sections[hop.section].from } else { @sections[hop.section].to }
}

pub fn Network.end_of(self, hop: Hop) -> Str {
  if hop.direction is :forward { @sections[hop.section].to } else { @sections[hop.section].from }
}
