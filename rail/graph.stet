// The network as a search sees it, with numbered stations and the steps that leave and reach each
// one.

import ./network { Hop, Network }

// A hop, with the numbers of its line and its stations.
pub data Step { hop: Hop, line: Size, from: Size, to: Size }

// A station's or a line's number is its position in its set.
pub data Graph {
  stations: Set<Str>,
  lines: Set<Str>,
  steps: List<Step>,
  departures: List<List<Step>>,
  arrivals: List<List<Step>>,
}

pub spec fn Graph.has_numbered(self, step: Step, network: Network) -> Bool {
  network.has_hop(step.hop)
    and @lines.position(network.line_of(step.hop)) == step.line
    and @stations.position(network.start_of(step.hop)) == step.from
    and @stations.position(network.end_of(step.hop)) == step.to
}

// There's a step for each hop that isn't on an avoided line, and it's among its stations'
// departures and arrivals.
pub spec fn Graph.is_of(self, network: Network, avoided_lines: [Text]) -> Bool {
  (every step in @steps {
    @has_numbered(step, network) and @departures.get(step.from) is some(steps) and steps.has(step)
  })
    and (every step in @steps { @arrivals.get(step.to) is some(steps) and steps.has(step) })
    and (every station, steps in @departures {
      every step in steps { @steps.has(step) and step.from == station }
    })
    and every hop: Hop {
      if network.has_hop(hop) and not avoided_lines.has(network.line_of(hop)) {
        any step in @steps { step.hop == hop }
      }
    }
}

// The graph has every station of the network, but no step on an avoided line.
pub fn Graph.of(network: Network, avoided_lines: [Text]) -> Graph {
  from network
  claim result.is_of(network, avoided_lines)

  hops = network.all_hops()
  stations = Set.of(hops.map(hop => network.end_of(hop)))
  lines = Set.of(hops.map(hop => network.line_of(hop)))
  avoided = Set.of(avoided_lines)
  steps = hops.filter(hop => not avoided.has(network.line_of(hop))).map(hop => Step {
    hop,
    line: number_in(lines, network.line_of(hop)),
    from: number_in(stations, network.start_of(hop)),
    to: number_in(stations, network.end_of(hop)),
  })

  var departures = List.filled(stations.size, List<Step>())
  for at, step in steps {
    invariant every done in steps[..at] {
      departures.get(done.from) is some(listed) and listed.has(done)
    }

    invariant every station, listed in departures {
      every done in listed { steps.has(done) and done.from == station }
    }

    departures[step.from].push(step)
  }

  var arrivals = List.filled(stations.size, List<Step>())
  for at, step in steps {
    invariant every done in steps[..at] {
      arrivals.get(done.to) is some(listed) and listed.has(done)
    }

    arrivals[step.to].push(step)
  }

  Graph { stations, lines, steps, departures, arrivals }
}

pub fn Graph.number_of(self, station: Str) -> Size { number_in(@stations, station) }

fn number_in(names: Set<Str>, name: Str) -> Size {
  names.position(name) else panic("every name in the network has a number")
}

// No leg has to follow one on a line to the destination, and a change of line saves at most one.
pub spec fn Graph.are_legs_to(self, destination: Size, legs: [Size]) -> Bool {
  (every step in @steps {
    step.line < legs.size and (step.to != destination or legs[step.line] == 0)
  })
    and every step in @steps {
      every next in @steps {
        step.to != next.from or legs[step.line] <= legs[next.line] + 1
      }
    }
}

// Returns, for each line, the fewest legs that have to follow one on it to reach the destination.
// Counting stops at `too_many`.
pub fn Graph.legs_to(self, destination: Size, too_many: Size) -> List<Size> {
  claim @are_legs_to(destination, result)

  var after_line = List.filled(@lines.size, too_many)
  var from_station = List.filled(@stations.size, too_many)
  from_station[destination] = 0
  loop {
    invariant from_station.get(destination) == 0

    var is_settled = true
    for at, step in @steps {
      invariant if is_settled {
        every done in @steps[..at] {
          done.line < after_line.size
            and done.from < from_station.size
            and done.to < from_station.size
            and after_line[done.line] <= from_station[done.to]
            and from_station[done.from] <= after_line[done.line] + 1
        }
      }

      if from_station[step.to] < after_line[step.line] {
        after_line[step.line] = from_station[step.to]
        is_settled = false
      }

      if after_line[step.line] + 1 < from_station[step.from] {
        from_station[step.from] = after_line[step.line] + 1
        is_settled = false
      }
    }

    if is_settled { return after_line }
  }
}
