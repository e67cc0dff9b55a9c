// The routes that a search offers, and the order that it offers them in.

import ./network { Leg }
import ./statement { Statement }

// A route that can be filed as it is, and the statement that it would get.
pub data Offer { route: List<Leg>, statement: Statement }

// What an offer is ranked by, before the names of its legs. The lowest comes first.
pub data Score { amount: Int, legs: Int, meters: Int }

pub Score is Ordered

fn Offer.score(self) -> Score {
  meters = @statement.rides.sum(ride => ride.whole.meters)
  Score { amount: @statement.amount, legs: @route.size, meters }
}

fn Offer.comes_before(self, other: Offer) -> Bool {
  if @score() != other.score() { return @score() < other.score() }
  for at, leg in @route {
    if tie_key(leg) != tie_key(other.route[at]) { return tie_key(leg) < tie_key(other.route[at]) }
  }

  false
}

fn tie_key(leg: Leg) -> (Str, Str, Bool) { (leg.line, leg.to, leg.direction == :backward) }

// The best offers so far, in order.
pub type Shortlist { pub readonly offers: List<Offer>, capacity: Size }

pub fn Shortlist.new(capacity: Size) -> Shortlist { Shortlist { offers: [], capacity } }

// Whether the list is full of offers that are better than any with this score.
pub fn Shortlist.rules_out(self, score: Score) -> Bool {
  @offers.size == @capacity and @offers.last() is some(worst) and worst.score() < score
}

pub fn Shortlist.consider(edit self, take offer: Offer) {
  at = @offers.find_where(listed => not listed.comes_before(offer)) else @offers.size
  @offers.insert(at, offer)
  @offers.truncate(@capacity)
}
