// The ways in which the walk turns back. Each is proved to lose no route that could get onto the
// shortlist, so they only matter for speed. The walk meets them in this order, for each leg:
//
// 1. `is_dead_end`, before the leg. The path has passed a station that every way on would need.
//    Scores rule nothing out until the shortlist is full, and it never fills if few routes qualify,
//    as from a stop that only a local line serves.
// 2. `can_board`, for each line. The destination is too many legs away. In a city that's true of
//    most lines, and it needs no fares, so it works even where the scores say little.
// 3. `is_already_too_dear`, at each step. The path so far can't beat the shortlist, whatever comes
//    next. It's weaker than 4, but it drops the rest of the run, where 4 only drops one station.
// 4. `bound_after_leg`, at each station. This adds the best ending from the outlook, and there's no
//    branch unless that could get onto the shortlist. Where lines run side by side, a path looks
//    cheap until it has nearly arrived, so 3 would let through millions of ways to change lines.
// 5. `is_outranked`, as a branch is taken. Earlier branches may have improved the shortlist by
//    now. This also settles ties, since thousands of routes may differ only in their names.
//
// README.md lists the searches that are slow in spite of all five.

part of walk

// Whether the path has shut itself off from the destination. That's slow to find out, so it's only
// asked where it could save much: before the list is full, and with more than one leg to go.
fn Walk.is_dead_end(
  self,
  progress: Progress,
  is_visited: [Bool],
  route_legs: Int,
  shortlist: Shortlist,
) -> Bool {
  proved require @is_sound() and @agrees_with(progress) and progress.station != @destination
  proved require @are_passed(is_visited, progress.path)
  claim every offer: Offer {
    if result { not @leads_to(progress.path, offer, route_legs) }
  }

  shortlist.cutoff() is none
    and route_legs - progress.legs_so_far > 1
    and @is_cut_off(progress, is_visited)
}

// Whether every way on to the destination would reach a station again.
fn Walk.is_cut_off(self, progress: Progress, is_visited: [Bool]) -> Bool {
  proved require @is_sound() and @agrees_with(progress) and progress.station != @destination
  proved require @are_passed(is_visited, progress.path)
  claim every offer: Offer, route_legs: Int {
    if result { not @leads_to(progress.path, offer, route_legs) }
  }

  var can_arrive = List.filled(is_visited.size, false), pending: List<Size> = [@destination]
  can_arrive[@destination] = true
  while pending.pop() is some(station) {
    invariant every step in @graph.steps {
      pending.has(step.to) or is_followed_back(step, can_arrive, is_visited, progress.station)
    }

    arrivals = @graph.arrivals[station]
    for at, step in arrivals {
      invariant every other in @graph.steps {
        pending.has(other.to)
          or (other.to == station and arrivals[at..].has(other))
          or is_followed_back(other, can_arrive, is_visited, progress.station)
      }

      if step.from == progress.station { return false }
      if is_visited[step.from] or can_arrive[step.from] { continue }
      can_arrive[step.from] = true
      pending.push(step.from)
    }
  }

  prove every offer: Offer, route_legs: Int { not @leads_to(progress.path, offer, route_legs) } by {
    no_offer_is_cut_off(self, progress, can_arrive, is_visited, offer, route_legs)
  }

  true
}

// Whether the step is on another line, from which the destination is few enough legs away.
fn Walk.can_board(self, before: Progress, first: Step, route_legs: Int) -> Bool {
  before.line != first.line and before.legs_so_far + @legs_left[first.line] < route_legs
}

// Whether the path so far is enough to keep any route that starts with it off the shortlist.
fn Walk.is_already_too_dear(
  self,
  progress: Progress,
  route_legs: Int,
  shortlist: Shortlist,
) -> Bool {
  proved require @is_sound() and @agrees_with(progress)
  claim every offer: Offer {
    if result and @leads_to(progress.path, offer, route_legs) { shortlist.accounts_for(offer) }
  }

  prove every offer: Offer {
    if @leads_to(progress.path, offer, route_legs) {
      @is_bounded_by(progress.path, offer, route_legs)
    }
  } by {
    a_path_bounds_its_offers(self, progress.path, offer, route_legs)
  }

  shortlist.rules_out(progress.bound_so_far(route_legs) else return true)
}

// Returns a score that no route can beat if it starts with this path, or none if none has a fare.
fn Progress.bound_so_far(self, route_legs: Int) -> Score? {
  Score { amount: try @tally.least_amount(), legs: route_legs, meters: @meters }
}

// Returns a score that no route can beat if one of its legs ends here, or none if there's no such
// route.
fn Walk.bound_after_leg(self, progress: Progress, route_legs: Int, outlook: Outlook) -> Score? {
  proved require @is_sound() and @can_rely_on(outlook)
  proved require @agrees_with(progress) and progress.path.size > 0
  claim every offer: Offer {
    if @ends_a_leg(progress.path, offer, route_legs) {
      result is some(best) and best.is_bound_for(offer)
    }
  }

  prove every offer: Offer {
    if @ends_a_leg(progress.path, offer, route_legs) {
      @is_bounded_by(progress.path, offer, route_legs)
        and @arrives_or_changes(progress, offer, route_legs)
    }
  } by {
    a_path_bounds_its_offers(self, progress.path, offer, route_legs)
    a_leg_arrives_or_changes(self, progress, offer, route_legs)
  }

  if progress.station == @destination {
    if progress.legs_so_far < route_legs { return none }
    return Score { amount: try progress.tally.amount(), legs: route_legs, meters: progress.meters }
  }

  if not @graph.departures[progress.station].any(first => @can_board(progress, first, route_legs)) {
    return none
  }

  if route_legs - progress.legs_so_far > outlook.ending_legs {
    return progress.bound_so_far(route_legs)
  }

  proof a_reckoning_keeps_to_its_tariff(progress.path, @tariff)
  prove every offer: Offer {
    if @ends_a_leg(progress.path, offer, route_legs) {
      any need: Need {
        progress.has_need(need, offer, route_legs)
          and (outlook.meets(progress.station, need) or not outlook.affords(need.amount))
      }
    }
  } by {
    the_outlook_allows_for_it(self, outlook, progress, offer, route_legs)
  }

  outlook.bound_after_change(progress, route_legs)
}

// Whether the shortlist is now full of routes that rank ahead of any that takes the branch.
fn Walk.is_outranked(
  self,
  branch: Branch,
  before: [Step],
  route_legs: ProofOnly<Int>,
  shortlist: Shortlist,
) -> Bool {
  proved require @is_sound() and @is_branch(branch, before, route_legs)
  claim every offer: Offer {
    if result and @ends_a_leg(branch.progress.path, offer, route_legs) {
      shortlist.accounts_for(offer)
    }
  }

  if shortlist.rules_out(branch.bound) { return true }
  prove every offer: Offer {
    if @ends_a_leg(branch.progress.path, offer, route_legs) {
      @starts_route_of(branch.progress, offer)
    }
  } by {
    whole_legs_start_the_route(self, branch.progress, offer, route_legs)
  }

  shortlist.cutoff() == branch.bound
    and shortlist.wins_tie_with(@route_along(before + branch.steps))
}
