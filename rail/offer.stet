// The routes that a search offers, and the order that it offers them in.

import ./network { Leg }
import ./statement { Statement }

// A route that can be filed as it is, and the statement that it would get.
pub data Offer { route: List<Leg>, statement: Statement }

pub spec fn Offer.meters(self) -> Int { @statement.rides.sum(ride => ride.whole.meters) }

// The lowest amount comes first, then the fewest legs, and then the fewest meters. The first leg
// that differs breaks a tie.
pub spec fn Offer.ranks_ahead_of(self, other: Offer) -> Bool {
  opaque
  if @statement.amount != other.statement.amount {
    return @statement.amount < other.statement.amount
  }

  if @route.size != other.route.size { return @route.size < other.route.size }
  if @meters() != other.meters() { return @meters() < other.meters() }
  any at in 0..@route.size {
    (every earlier in 0..at { @route[earlier] == other.route[earlier] })
      and wins_tie(@route[at], other.route[at])
  }
}

pub spec fn wins_tie(leg: Leg, other: Leg) -> Bool {
  if leg.line != other.line { return leg.line < other.line }
  if leg.to != other.to { return leg.to < other.to }
  leg.direction == :forward and other.direction == :backward
}

// Each offer ranks ahead of all that follow it, so none appears twice.
pub spec fn are_in_order(offers: [Offer]) -> Bool {
  every later, offer in offers {
    every earlier in 0..later {
      offers[earlier].ranks_ahead_of(offer) and offers[earlier].route != offer.route
    }
  }
}

// What an offer is ranked by, before the names of its legs. The lowest comes first.
pub data Score { amount: Int, legs: Int, meters: Int }

pub Score is Ordered

// The offer's own score is this one or a higher one.
pub spec fn Score.is_bound_for(self, offer: Offer) -> Bool {
  if @amount != offer.statement.amount { return @amount < offer.statement.amount }
  if @legs != offer.route.size { return @legs < offer.route.size }
  @meters <= offer.meters()
}

fn Offer.score(self) -> Score {
  claim result.amount == @statement.amount
    and result.legs == @route.size
    and result.meters == @meters()

  meters = @statement.rides.sum(ride => ride.whole.meters)
  Score { amount: @statement.amount, legs: @route.size, meters }
}

fn Offer.comes_before(self, other: Offer) -> Bool {
  claim result == @ranks_ahead_of(other)

  if @score() != other.score() { return @score() < other.score() }
  has_earlier_names(@route, other.route)
}

// Whether the route wins a tie with every route that starts with these legs.
fn has_earlier_names(route: [Leg], start: [Leg]) -> Bool {
  claim result == any at in 0..min(route.size, start.size) {
    (every earlier in 0..at { route[earlier] == start[earlier] }) and wins_tie(route[at], start[at])
  }

  for at, rival in start {
    leg = route[at]
    if leg == rival { continue }
    if (leg.line, leg.to) != (rival.line, rival.to) {
      return (leg.line, leg.to) < (rival.line, rival.to)
    }

    return leg.direction == :forward and rival.direction == :backward
  }

  false
}

// The best offers so far.
pub type Shortlist { pub readonly offers: List<Offer>, pub readonly capacity: Size }
  claim @offers.size <= @capacity and are_in_order(@offers)

// The offer is on the list, or the list is full of better ones.
pub spec fn Shortlist.accounts_for(self, offer: Offer) -> Bool {
  @offers.has(offer)
    or (@offers.size == @capacity and every listed in @offers { listed.ranks_ahead_of(offer) })
}

pub fn Shortlist.new(capacity: Size) -> Shortlist { Shortlist { offers: [], capacity } }

// Returns the last offer's score if the list is full.
pub fn Shortlist.cutoff(self) -> Score? {
  if @offers.size == @capacity { @offers.last()?.score() } else { none }
}

// Whether the list is full of offers that are better than any with this score.
pub fn Shortlist.rules_out(self, score: Score) -> Bool {
  claim every offer: Offer {
    if result and score.is_bound_for(offer) { @accounts_for(offer) }
  }

  @cutoff() is some(worst) and worst < score
}

// Whether the last offer ranks ahead of any that has its score and starts with these legs.
pub fn Shortlist.wins_tie_with(self, start: [Leg]) -> Bool {
  claim every offer: Offer {
    if result
        and @cutoff() is some(worst)
        and worst.is_bound_for(offer)
        and start.is_prefix_of(offer.route) {
      @accounts_for(offer)
    }
  }

  @offers.last() is some(worst) and has_earlier_names(worst.route, start)
}

pub fn Shortlist.consider(edit self, take offer: Offer) {
  proved require every listed in @offers {
    listed == offer
      or (listed.route != offer.route
        and (listed.ranks_ahead_of(offer) or offer.ranks_ahead_of(listed)))
  }

  claim @capacity == old @capacity
  claim every listed in @offers { listed == offer or (old @offers).has(listed) }
  claim every other: Offer {
    if other == offer or (old self).accounts_for(other) { @accounts_for(other) }
  }

  if @offers.has(offer) { return }
  at = @offers.find_where(listed => not listed.comes_before(offer)) else @offers.size
  @offers.insert(at, offer)
  @offers.truncate(@capacity)
}

proof fn ranking_is_transitive(first: Offer, second: Offer, third: Offer) {
  about first.ranks_ahead_of(second), second.ranks_ahead_of(third)
  claim if first.ranks_ahead_of(second) and second.ranks_ahead_of(third) {
    first.ranks_ahead_of(third)
  }
}
