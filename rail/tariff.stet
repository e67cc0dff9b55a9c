// What a search or an audit needs from the register, to price routes as a quote would.

import time { Date }
import ./coverage { Coverage }
import ./fares { Fares }
import ./journey { Journey, Trip }
import ./network { Network }
import ./pricing { check_fares, price }
import ./scale { Scale }
import ./statement { Statement }

// All that decides what a path costs one employee on one date.
pub data Tariff { network: read Network, fares: read Fares, passes: [Coverage], date: Date }

pub fn Tariff.scale_of(self, operator: Str) -> read Scale {
  from self

  @fares.scale_on(operator, @date)
}

// Returns none if a quote for the trip would be refused.
pub fn Tariff.statement_of(self, trip: Trip) -> Statement? {
  journey = Journey.of(trip, @network) catch _ { return none }
  check_fares(journey, @fares) catch _ { return none }
  Statement.of(journey, price(journey, @passes, @fares), @network)
}
