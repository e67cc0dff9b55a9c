// The rail network, and the sections of it that a route passes over.

part proofs/network, proofs/legs

import ./problem { Problem }

// A station on a line, and how far along the line it is.
pub data Stop { station: Text, meters: u32 }

// Lines meet at stations that have the same name. A line whose last stop is its first is a loop.
pub data Line { name: Text, operator: Text, stops: List<Stop> }

pub spec fn Line.is_loop(self) -> Bool {
  @stops.size > 0 and @stops[0].station == @stops[@stops.size - 1].station
}

// The line's stops, without the one that closes a loop.
pub spec fn Line.stations(self) -> [Stop] {
  if @is_loop() { @stops[..@stops.size - 1] } else { @stops }
}

spec fn Line.position_of(self, station: Str) -> Int? {
  @stations().find_where(stop => stop.station == station)
}

pub spec fn Line.has_no_empty_name(self) -> Bool {
  @name != "" and @operator != "" and every stop in @stops { stop.station != "" }
}

pub spec fn Line.is_valid(self) -> Bool {
  stations = @stations()
  @has_no_empty_name()
    and stations.size >= 2
    and (every at in 1..@stops.size { @stops[at - 1].meters < @stops[at].meters })
    and every later in 0..stations.size {
      every earlier in 0..later { stations[earlier].station != stations[later].station }
    }
}

// Forward is the order of a line's stops.
pub type Direction = forward | backward

// A part of a route that stays on one line. Only a leg on a loop needs its direction.
pub data Leg { line: Text, from: Text, to: Text, direction: Direction? = none }

// Whether the leg sets off away from its destination, given the positions of its ends. On a loop,
// it still gets there, by the other way around.
spec fn Leg.heads_away(self, from: Int, to: Int) -> Bool {
  @direction is some(direction) and (direction is :forward) != (from < to)
}

spec fn Leg.is_valid_on(self, line: Line) -> Bool {
  line.position_of(@from) is some(from)
    and line.position_of(@to) is some(to)
    and from != to
    and if line.is_loop() { @direction is not none } else { not @heads_away(from, to) }
}

// Whether the leg uses the track between the stop at `position` and the next one.
spec fn Leg.passes_over(self, line: Line, position: Int) -> Bool {
  line.position_of(@from) is some(from)
    and line.position_of(@to) is some(to)
    and (min(from, to) <= position < max(from, to)) != @heads_away(from, to)
}

// How far the leg goes, by the positions that the line gives for its stops.
spec fn Leg.meters_on(self, line: Line) -> Int? {
  from = try line.position_of(@from)
  to = try line.position_of(@to)
  between = (Int(line.stops[to].meters) - line.stops[from].meters).abs()
  lap = Int(line.stops[line.stops.size - 1].meters) - line.stops[0].meters
  if @heads_away(from, to) { lap - between } else { between }
}

// The track between two neighboring stops of one line. Two lines that join the same stations have
// different sections, which is why a pass for one of them is no good on the other.
pub type SectionId = index of Network.sections

// For proofs, a section also knows the position of the stop where it starts.
type Section {
  operator: Text,
  from: Text,
  to: Text,
  meters: u32,
  line: Text,
  position: ProofOnly<Size>,
}

spec fn Section.is_part_of(self, line: Line, position: Int) -> Bool {
  @line == line.name
    and @position == position
    and @operator == line.operator
    and line.stops.get(@position) is some(from)
    and line.stops.get(@position + 1) is some(to)
    and @from == from.station
    and @to == to.station
    and @meters == to.meters - from.meters
}

// One passage over a section.
pub data Hop { section: SectionId, direction: Direction, meters: u32 }

// A line's sections are numbered consecutively, and the one at position n starts at stop n.
type Layout {
  first_section: Size,
  positions: Map<Text, Size>,
  is_loop: Bool,
  line: ProofOnly<Line>,
}
  claim @line.is_valid() and @is_loop == @line.is_loop()
  claim is_index_of(@positions, @line.stations())

spec fn is_index_of(positions: Map<Text, Size>, stops: [Stop]) -> Bool {
  positions.size == stops.size
    and (every position, stop in stops { positions.get(stop.station) == position })
    and every station, position in positions {
      position < stops.size and stops[position].station == station
    }
}

pub type Network { sections: List<Section>, layouts: Map<Text, Layout> }
  // Each line has a section of its own for every two neighboring stops.
  claim every name, layout in @layouts {
    end = layout.first_section + layout.line.stops.size - 1
    layout.line.name == name
      and end <= @sections.size
      and every at in layout.first_section..end { @sections[at].line == name }
  }
  // Each section is as its line describes it, and there are no others.
  claim every at, section in @sections {
    @layouts.get(section.line) is some(layout)
      and section.is_part_of(layout.line, at - layout.first_section)
  }

pub spec fn Network.line_named(self, name: Str) -> Line? { (try @layouts.get(name)).line }

// The network has these lines, and no others.
pub spec fn Network.is_made_of(self, lines: [Line]) -> Bool {
  (every line in lines { @line_named(line.name) == line }) and every name, _ in @layouts {
    any line in lines { line.name == name }
  }
}

pub spec fn are_valid_lines(lines: [Line]) -> Bool {
  every later, line in lines {
    line.is_valid() and every earlier in 0..later { lines[earlier].name != line.name }
  }
}

pub fn Network.new(lines: [Line]) -> Network fails Problem {
  claim succeeds == are_valid_lines(lines)
  claim if succeeds { result.is_made_of(lines) }
  claim (fails :empty_name(_)) == any line in lines { not line.has_no_empty_name() }

  // An empty name is refused before any other fault, even one of an earlier line.
  for line in lines { line.check_names() }

  var network = Network { sections: [], layouts: Map() }
  for at, line in lines {
    invariant are_valid_lines(lines[..at]) and network.is_made_of(lines[..at])

    network.add_line(line)
  }

  network
}

fn Line.check_names(self) fails Problem {
  if @name.is_empty() { fail :empty_name(:line) }
  if @operator.is_empty() { fail :empty_name(:operator(@name)) }
  if @stops.any(stop => stop.station.is_empty()) { fail :empty_name(:station(@name)) }
}

fn Network.add_line(edit self, line: Line) fails Problem {
  proved require line.has_no_empty_name()
  claim succeeds == (line.is_valid() and not (old @layouts).has(line.name))
  claim never fails :empty_name(_)
  claim every name: Text {
    @line_named(name)
      == if succeeds and name == line.name { line } else { (old self).line_named(name) }
  }

  if @layouts.has(line.name) { fail :duplicate_line(line.name) }
  if line.stops.size < 2 { fail :too_few_stops(line.name) }

  is_loop = line.stops[0].station == line.stops[line.stops.size - 1].station
  station_count = if is_loop { line.stops.size - 1 } else { line.stops.size }
  if station_count < 2 { fail :too_few_stops(line.name) }

  var positions = Map<Text, Size>()
  for position, stop in line.stops[..station_count] {
    invariant is_index_of(positions, line.stops[..position])

    if positions.has(stop.station) { fail :repeated_station(line.name, stop.station) }
    positions[stop.station] = position
  }

  var sections = List<Section>()
  for position in 1..line.stops.size {
    invariant sections.size == position - 1
    invariant every at, section in sections { section.is_part_of(line, at) }

    from = line.stops[position - 1]
    to = line.stops[position]
    if to.meters <= from.meters { fail :stops_out_of_order(line.name, to.station) }
    meters = to.meters - from.meters
    sections.push(Section {
      operator: line.operator,
      from: from.station,
      to: to.station,
      meters,
      line: line.name,
      position: proof_only(position - 1),
    })
  }

  @layouts[line.name] = Layout {
    first_section: @sections.size,
    positions,
    is_loop,
    line: proof_only(line),
  }

  @sections.append(sections)
}

spec fn Network.is_valid_leg(self, leg: Leg) -> Bool {
  @line_named(leg.line) is some(line) and leg.is_valid_on(line)
}

pub spec fn Network.is_valid_route(self, route: [Leg]) -> Bool {
  route.size > 0 and every at, leg in route {
    @is_valid_leg(leg) and (at == 0 or route[at - 1].to == leg.from)
  }
}

spec fn Network.is_on_leg(self, id: SectionId, leg: Leg) -> Bool {
  opaque
  @sections.get(Int(id)) is some(section)
    and section.line == leg.line
    and @line_named(leg.line) is some(line)
    and leg.passes_over(line, section.position)
}

pub spec fn Network.is_on_route(self, section: SectionId, route: [Leg]) -> Bool {
  any leg in route { @is_on_leg(section, leg) }
}

spec fn Network.leg_meters(self, leg: Leg) -> Int {
  line = @line_named(leg.line) else return 0
  leg.meters_on(line) else 0
}

pub spec fn Network.route_meters(self, route: [Leg]) -> Int { route.sum(leg => @leg_meters(leg)) }

pub spec fn total_meters(hops: [Hop]) -> Int { hops.sum(hop => hop.meters) }

pub spec fn has_section(hops: [Hop], section: SectionId) -> Bool {
  any hop in hops { hop.section == section }
}

// The hop is over one of this network's sections, and is as long as that section.
pub spec fn Network.has_hop(self, hop: Hop) -> Bool {
  @sections.get(Int(hop.section)) is some(section) and hop.meters == section.meters
}

pub spec fn Network.has_ends(self, hops: [Hop], from: Str, to: Str) -> Bool {
  hops.first() is some(first)
    and hops.last() is some(last)
    and Int(first.section) < @sections.size
    and Int(last.section) < @sections.size
    and @start_of(first) == from
    and @end_of(last) == to
}

// The hops lead from one station to the other, each starting where the one before it ended.
pub spec fn Network.is_path(self, hops: [Hop], from: Str, to: Str) -> Bool {
  @has_ends(hops, from, to)
    and (every hop in hops { @has_hop(hop) })
    and every at in 1..hops.size { @end_of(hops[at - 1]) == @start_of(hops[at]) }
}

// The hops are those of each leg in turn. A route that crosses itself needs this said, since its
// sections could also be joined up in another order.
spec fn Network.follows(self, hops: [Hop], route: [Leg]) -> Bool {
  decreases route.size

  last = route.last() else return hops.is_empty()
  any split in 0..hops.size {
    @follows(hops[..split], route[..route.size - 1]) and @follows_leg(hops[split..], last)
  }
}

spec fn Network.follows_leg(self, hops: [Hop], leg: Leg) -> Bool {
  opaque
  @is_path(hops, leg.from, leg.to)
    and total_meters(hops) == @leg_meters(leg)
    and (every hop in hops { leg.direction is none or leg.direction == hop.direction })
    and every section: SectionId { has_section(hops, section) == @is_on_leg(section, leg) }
}

// Returns the hops of a route, in the order of travel.
pub fn Network.trace(self, route: [Leg]) -> List<Hop> fails Problem {
  claim succeeds == @is_valid_route(route)
  claim never fails :empty_name(_)
  claim if succeeds { @is_path(result, route[0].from, route[route.size - 1].to) }
  claim if succeeds {
    every section: SectionId { has_section(result, section) == @is_on_route(section, route) }
  }

  claim if succeeds { total_meters(result) == @route_meters(route) }
  claim if succeeds { @follows(result, route) }

  if route.is_empty() { fail :empty_route }

  var hops = List<Hop>()
  for at, leg in route {
    invariant if at == 0 {
      hops.is_empty()
    } else {
      @is_path(hops, route[0].from, route[at - 1].to)
    }

    invariant every section: SectionId {
      has_section(hops, section) == @is_on_route(section, route[..at])
    }

    invariant total_meters(hops) == @route_meters(route[..at])
    invariant @follows(hops, route[..at])

    if at > 0 and route[at - 1].to != leg.from {
      fail :legs_do_not_join(route[at - 1].to, leg.from)
    }

    hops.append(@trace_leg(leg))
  }

  hops
}

// Returns none if the route can't be traveled.
pub fn Network.hops_of(self, route: [Leg]) -> List<Hop>? {
  @trace(route) catch _ { return none }
}

// The route that takes these hops, with a new leg wherever the line changes.
pub spec fn Network.legs_along(self, hops: [Hop]) -> [Leg] {
  claim if hops.last() is some(last) and @has_hop(last) {
    result.last() is some(leg) and leg.line == @line_of(last)
  }

  hop = hops.last() else return []
  if not @has_hop(hop) { return [] }
  before = @legs_along(hops[..hops.size - 1])
  if before.last() is some(leg) and leg.line == @line_of(hop) {
    before[..before.size - 1] + [Leg { ..leg, to: @end_of(hop) }]
  } else {
    before + [
      Leg { line: @line_of(hop), from: @start_of(hop), to: @end_of(hop), direction: hop.direction },
    ]
  }
}

pub fn Network.route_along(self, hops: [Hop]) -> List<Leg> {
  claim if (every hop in hops { @has_hop(hop) }) { result == @legs_along(hops) }

  var route = List<Leg>()
  for hop in hops {
    (line, to) = (@line_of(hop), @end_of(hop))
    if route.last() is some(leg) and leg.line == line {
      route[route.size - 1].to = to
    } else {
      route.push(Leg { line, from: @start_of(hop), to, direction: hop.direction })
    }
  }

  route
}

fn Network.trace_leg(self, leg: Leg) -> List<Hop> fails Problem {
  claim succeeds == @is_valid_leg(leg)
  claim if succeeds { @is_path(result, leg.from, leg.to) }
  claim if succeeds {
    every section: SectionId { has_section(result, section) == @is_on_leg(section, leg) }
  }

  claim if succeeds { total_meters(result) == @leg_meters(leg) }
  claim if succeeds { @follows_leg(result, leg) }

  // A leg never doubles back, or goes around a loop twice.
  claim if succeeds {
    every later, hop in result {
      every earlier in 0..later { result[earlier].section != hop.section }
    }
  }

  layout = @layouts.get(leg.line) else fail :unknown_line(leg.line)
  prove layout.line.position_of(leg.from) == layout.positions.get(leg.from)
  prove layout.line.position_of(leg.to) == layout.positions.get(leg.to)
  from = layout.positions.get(leg.from) else fail :not_on_line(leg.line, leg.from)
  to = layout.positions.get(leg.to) else fail :not_on_line(leg.line, leg.to)
  if from == to { fail :empty_leg(leg.from) }

  // Positions wrap around, which only a leg on a loop can make them do.
  station_count = layout.positions.size
  direction = direction_of(leg, layout.is_loop, from < to)
  hop_count = wrap(if direction is :forward { to - from } else { from - to }, station_count)
  hops = List.filled_by(hop_count, step => {
    position = if direction is :forward { from + step } else { from - step - 1 }
    section = SectionId.at(@sections, layout.first_section + wrap(position, station_count))
    Hop { section, direction, meters: @sections[section].meters }
  })

  spec course = Course { leg, layout, from, to, direction }
  proof course_is_a_path(course, hops, self)
  proof course_has_its_legs_sections(course, hops, self)
  proof course_is_as_long_as_its_leg(course, hops, self)
  hops
}

// Brings back a position that has run off either end of a loop, by less than a lap.
fn wrap(position: Int, station_count: Size) -> Int {
  if position < 0 { return position + station_count }
  if position < station_count { position } else { position - station_count }
}

fn direction_of(leg: Leg, is_loop: Bool, ends_further_along: Bool) -> Direction fails Problem {
  // Guessing the way around a loop could count a pass on track that it doesn't cover.
  if is_loop { return leg.direction else fail :direction_needed(leg.line) }

  direction: Direction = if ends_further_along { :forward } else { :backward }
  if leg.direction is some(given) and given != direction { fail :wrong_direction(leg.line) }
  direction
}

pub fn Network.has_operator(self, operator: Str) -> Bool {
  claim result == any _, layout in @layouts { layout.line.operator == operator }

  @sections.any(section => section.operator == operator)
}

pub fn Network.has_line(self, name: Str) -> Bool {
  claim result == (@line_named(name) is not none)

  @layouts.has(name)
}

pub fn Network.has_station(self, station: Str) -> Bool {
  claim result == any _, layout in @layouts {
    any stop in layout.line.stops { stop.station == station }
  }

  @layouts.any((_, layout) => layout.positions.has(station))
}

// Returns a hop in each direction over each section.
pub fn Network.all_hops(self) -> List<Hop> {
  claim every hop: Hop { result.has(hop) == @has_hop(hop) }

  var hops = List<Hop>()
  for id: SectionId, section in @sections {
    hops.push(Hop { section: id, direction: :forward, meters: section.meters })
    hops.push(Hop { section: id, direction: :backward, meters: section.meters })
  }

  hops
}

pub fn Network.line_of(self, hop: Hop) -> Str { @sections[hop.section].line }

pub fn Network.operator_of(self, hop: Hop) -> Str {
  claim @line_named(@sections[hop.section].line) is some(line) and result == line.operator

  @sections[hop.section].operator
}

pub fn Network.start_of(self, hop: Hop) -> Str {
  if hop.direction is :forward { @sections[hop.section].from } else { @sections[hop.section].to }
}

pub fn Network.end_of(self, hop: Hop) -> Str {
  if hop.direction is :forward { @sections[hop.section].to } else { @sections[hop.section].from }
}
