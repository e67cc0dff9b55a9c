// Shows that stepping along a line by position, as `trace_leg` does, gives the hops of the leg.

part of network

// What `trace_leg` has worked out about a leg before it makes the hops.
spec data Course { leg: Leg, layout: Layout, from: Size, to: Size, direction: Direction }

spec fn Course.is_on(self, network: Network) -> Bool {
  identical(network.layouts.get(@leg.line), some(@layout))
    and @leg.is_valid_on(@layout.line)
    and @layout.line.position_of(@leg.from) == @from
    and @layout.line.position_of(@leg.to) == @to
    and @leg.heads_away(@from, @to) == ((@direction is :forward) != (@from < @to))
}

// The position that's reached after some steps, which may be off either end of a loop.
spec fn Course.stop_after(self, steps: Int) -> Int {
  if @direction is :forward { @from + steps } else { @from - steps }
}

spec fn Course.section_at(self, step: Int) -> Int { min(@stop_after(step), @stop_after(step + 1)) }

spec fn Course.wrapped(self, position: Int) -> Int {
  lap = @layout.positions.size
  if position < 0 { position + lap } else if position < lap { position } else { position - lap }
}

spec fn Course.hop_count(self) -> Int {
  @wrapped(if @direction is :forward { @to - @from } else { @from - @to })
}

spec fn Course.is_followed_by(self, hops: [Hop], network: Network) -> Bool {
  hops.size == @hop_count() and every step, hop in hops {
    network.has_hop(hop)
      and hop.direction == @direction
      and Int(hop.section) == @layout.first_section + @wrapped(@section_at(step))
  }
}

proof fn course_is_a_path(course: Course, hops: [Hop], network: Network) {
  require course.is_on(network), course.is_followed_by(hops, network)
  claim network.is_path(hops, course.leg.from, course.leg.to)

  stops = course.layout.line.stops
  prove every step, hop in hops {
    network.start_of(hop) == stops[course.wrapped(course.stop_after(step))].station
  }

  prove every step, hop in hops {
    network.end_of(hop) == stops[course.wrapped(course.stop_after(step + 1))].station
  }
}

proof fn course_has_its_legs_sections(course: Course, hops: [Hop], network: Network) {
  require course.is_on(network), course.is_followed_by(hops, network)
  claim every section: SectionId {
    has_section(hops, section) == network.is_on_leg(section, course.leg)
  }

  prove every section: SectionId {
    position = Int(section) - course.layout.first_section
    step = if course.direction is :forward {
      position - course.from
    } else {
      course.from - position - 1
    }

    if network.is_on_leg(section, course.leg) { hops[course.wrapped(step)].section == section }
  }
}

proof fn course_is_as_long_as_its_leg(course: Course, hops: [Hop], network: Network) {
  require course.is_on(network), course.is_followed_by(hops, network)
  claim total_meters(hops) == network.leg_meters(course.leg)

  hops_add_up(course, hops)
  prove course.meters_after(course.hop_count()) == course.leg.meters_on(course.layout.line) by {
    stops_are_in_order(course.layout.line, min(course.from, course.to), max(course.from, course.to))
  }
}

spec fn Course.meters_after(self, steps: Int) -> Int {
  gained = @layout.line.marker(@stop_after(steps)) - @layout.line.marker(@from)
  if @direction is :forward { gained } else { -gained }
}

// How far along the line a position is, counting on for a lap past either end.
spec fn Line.marker(self, position: Int) -> Int {
  last = @stops.size - 1
  if last < 0 or position < -last or position > 2 * last { return 0 }
  lap = Int(@stops[last].meters) - @stops[0].meters
  if position < 0 { return @stops[position + last].meters - lap }
  if position > last { @stops[position - last].meters + lap } else { @stops[position].meters }
}

proof fn hops_add_up(course: Course, hops: [Hop]) {
  require every step, hop in hops {
    hop.meters == course.meters_after(step + 1) - course.meters_after(step)
  }

  claim total_meters(hops) == course.meters_after(hops.size)

  if hops.size > 0 { hops_add_up(course, hops[..hops.size - 1]) }
}

proof fn stops_are_in_order(line: Line, earlier: Int, later: Int) {
  require line.is_valid(), 0 <= earlier <= later < line.stops.size
  decreases later
  claim line.stops[earlier].meters <= line.stops[later].meters

  if earlier < later { stops_are_in_order(line, earlier, later - 1) }
}

pub proof fn an_operator_has_a_name(hop: Hop, network: Network) {
  require network.has_hop(hop)
  claim network.operator_of(hop) != ""
}
