// The network as a search sees it, with numbered stations and the steps that leave each one.

import ./network { Hop, Leg, Network }

// A hop, with the numbers of its line and its stations.
pub data Step { hop: Hop, line: Size, from: Size, to: Size }

// A station's or a line's number is its position in its set.
pub type Graph {
  pub readonly network: read Network,
  stations: Set<Str>,
  lines: Set<Str>,
  steps: List<Step>,
  pub readonly departures: List<List<Step>>,
}

// The graph has every station of the network, but no step on an avoided line.
pub fn Graph.of(network: Network, avoided_lines: [Text]) -> Graph {
  from network

  hops = network.all_hops()
  stations = Set.of(hops.map(hop => network.end_of(hop)))
  lines = Set.of(hops.map(hop => network.line_of(hop)))
  avoided = Set.of(avoided_lines)
  steps = hops.filter(hop => not avoided.has(network.line_of(hop))).map(hop => Step {
    hop,
    line: number_in(lines, network.line_of(hop)),
    from: number_in(stations, network.start_of(hop)),
    to: number_in(stations, network.end_of(hop)),
  })

  var departures = List.filled(stations.size, List<Step>())
  for step in steps { departures[step.from].push(step) }
  Graph { network, stations, lines, steps, departures }
}

pub fn Graph.number_of(self, station: Str) -> Size { number_in(@stations, station) }

fn number_in(names: Set<Str>, name: Str) -> Size {
  names.position(name) else panic("every name in the network has a number")
}

// Returns, for each line, the fewest legs that have to follow one on it to reach the destination.
// Counting stops at `too_many`.
pub fn Graph.legs_to(self, destination: Size, too_many: Size) -> List<Size> {
  var after_line = List.filled(@lines.size, too_many)
  var from_station = List.filled(@stations.size, too_many)
  from_station[destination] = 0
  loop {
    var is_settled = true
    for step in @steps {
      if from_station[step.to] < after_line[step.line] {
        after_line[step.line] = from_station[step.to]
        is_settled = false
      }

      if after_line[step.line] + 1 < from_station[step.from] {
        from_station[step.from] = after_line[step.line] + 1
        is_settled = false
      }
    }

    if is_settled { return after_line }
  }
}

// Returns the route that takes these steps, with a new leg wherever the line changes.
pub fn Graph.route_along(self, steps: [Step]) -> List<Leg> {
  var route = List<Leg>()
  for at, step in steps {
    to = @network.end_of(step.hop)
    if at > 0 and steps[at - 1].line == step.line {
      route[route.size - 1].to = to
    } else {
      line = @network.line_of(step.hop)
      route.push(Leg { line, from: @network.start_of(step.hop), to, direction: step.hop.direction })
    }
  }

  route
}
