// Works back from the destination, to find the best endings from each station.
//
// With them, the walk knows what a change of line can come to before it makes it. That's the fourth
// way of turning back in pruning.stet.

part of walk

// Endings of three legs take longer to find than they save. So a route of four has none to go by
// until its second change.
const most_legs_in_an_ending = 2

// For each station, there's an ending that's as good as any of up to `ending_legs` legs that a
// route of up to `most_yen` has.
data Outlook { endings: List<List<Ending>>, ending_legs: Int, most_yen: Int? }

data Candidate { station: Size, ending: Ending }

// The endings may reach a station twice, so they can be better than any route's, but never worse.
fn Walk.outlook(self, ending_legs: Int, most_yen: Int?) -> Outlook {
  from self
  proved require @is_sound()
  claim @can_rely_on(result)

  var outlook = Outlook {
    endings: List.filled(@graph.stations.size, List<Ending>()),
    ending_legs,
    most_yen,
  }

  var pending = Deque<Candidate>()
  pending.push_back(Candidate { station: @destination, ending: Ending {} })
  while pending.pop_front() is some(candidate) {
    invariant outlook.ending_legs == ending_legs and outlook.most_yen == most_yen
    invariant every need: Need {
      if (Ending {}).meets(need) {
        outlook.meets(@destination, need) or is_awaited(pending.items(), @destination, need)
      }
    }

    invariant every step: Step, earlier: Need, later: Need {
      if @works_back(outlook, step, earlier, later) and outlook.meets(step.to, later) {
        outlook.meets(step.from, earlier) or is_awaited(pending.items(), step.from, earlier)
      }
    }

    if outlook.add(candidate) { @queue_longer_endings(candidate, outlook, edit pending) }
  }

  outlook
}

// Returns false, and changes nothing, if the station has an ending that's as good.
fn Outlook.add(edit self, candidate: Candidate) -> Bool {
  from candidate

  claim @ending_legs == old @ending_legs and @most_yen == old @most_yen
  claim every station: Size, need: Need {
    @meets(station, need) == ((old self).meets(station, need) or candidate.meets(station, need))
  }

  claim result or identical(self, old self)

  edit endings = @endings[candidate.station]
  if endings.any(kept => kept.is_as_good_as(candidate.ending)) { return false }
  endings.retain(kept => not candidate.ending.is_as_good_as(kept))
  endings.push(candidate.ending)
  true
}

// Queues the endings that are one step longer than the candidate's.
fn Walk.queue_longer_endings(
  self,
  candidate: Candidate,
  outlook: Outlook,
  edit pending: Deque<Candidate>,
) {
  from self, candidate
  proved require @is_sound()
  claim every station: Size, need: Need {
    if is_awaited((old pending).items(), station, need) {
      is_awaited(pending.items(), station, need)
    }
  }

  claim every step: Step, earlier: Need, later: Need {
    if @works_back(outlook, step, earlier, later) and candidate.meets(step.to, later) {
      is_awaited(pending.items(), step.from, earlier)
    }
  }

  arrivals = @graph.arrivals[candidate.station]
  for at, step in arrivals {
    invariant every done: Step, earlier: Need, later: Need {
      if arrivals[..at].has(done)
          and @works_back(outlook, done, earlier, later)
          and candidate.ending.meets(later) {
        is_awaited(pending.items(), done.from, earlier)
      }
    }

    // Without this, a path that sets off the wrong way would seem able to come back.
    if step.from == @start { continue }
    if candidate.ending.line != step.line and candidate.ending.legs == outlook.ending_legs {
      continue
    }

    for way in candidate.ending.before(step, @covered.has(step.hop.section), @tariff) {
      if way is some(ending) and outlook.can_afford(ending.yen_by_itself) {
        pending.push_back(Candidate { station: step.from, ending })
      }
    }
  }
}

fn Outlook.can_afford(self, yen: Int) -> Bool { yen <= (@most_yen else yen) }

// Returns a score that no route can beat if it changes lines here.
fn Outlook.bound_after_change(self, progress: Progress, route_legs: Int) -> Score? {
  proved require progress.tally.exact().is_sane()
  claim every need: Need, offer: Offer {
    if progress.has_need(need, offer, route_legs)
        and (@meets(progress.station, need) or not @affords(need.amount)) {
      result is some(best) and best.is_bound_for(offer)
    }
  }

  // A route that's too dear to have its ending here costs at least this.
  var best = @most_yen.map(yen => Score { amount: yen + 1, legs: route_legs, meters: 0 })
  tally = progress.tally
  so_far = tally.amount()
  endings = @endings[progress.station]
  for at, ending in endings {
    invariant every need: Need, offer: Offer {
      if progress.has_need(need, offer, route_legs)
          and ((any done in endings[..at] { done.meets(need) }) or not @affords(need.amount)) {
        best is some(score) and score.is_bound_for(offer)
      }
    }

    if progress.legs_so_far + ending.legs > route_legs { continue }
    amount = if ending.operator == tally.operator {
      ending.least_on_same_ride(tally) else continue
    } else {
      ending.yen_by_itself + (so_far else continue)
    }

    score = Score { amount, legs: route_legs, meters: progress.meters + ending.meters }
    best = min(best else score, score)
  }

  best
}
