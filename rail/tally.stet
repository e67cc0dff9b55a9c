// Prices a path a hop at a time, so that a search can tell early when it's too dear.

part proofs/tally

import ./coverage { is_covered }
import ./journey { Journey, Ride, Trip }
import ./network { Hop, Network, an_operator_has_a_name, total_meters }
import ./pricing { RidePrice, SpanPrice, amount_due, are_stretches, price, ride_amount }
import ./scale { Band, Scale, fare_at, least_yen_for, no_fares, yen_for }
import ./statement { Statement }
import ./tariff { Tariff }

// The path's last ride and last uncovered stretch may still grow, so they're kept as distances.
pub data Tally {
  operator: Str = "",
  scale: read Scale = no_fares,
  yen_for_earlier_rides: Int = 0,
  ride_meters: Size = 0,
  yen_for_earlier_stretches: Int = 0,
  stretch_meters: Size = 0,
}

// Returns none if a ride would have no fare, however the path went on.
pub fn Tally.after(self, hop: Hop, is_free: Bool, tariff: Tariff) -> Tally? {
  proved require is_free == is_covered(hop.section, tariff.date, tariff.passes)
  claim if tariff.network.has_hop(hop) { result?.exact() == @exact().after(hop, tariff) }

  operator = tariff.network.operator_of(hop)
  var next = if operator == @operator {
    self
  } else {
    Tally { operator, scale: tariff.scale_of(operator), yen_for_earlier_rides: try @amount() }
  }

  next.ride_meters += hop.meters
  if is_free {
    next.yen_for_earlier_stretches += try next.fare_so_far(next.stretch_meters)
    next.stretch_meters = 0
  } else {
    next.stretch_meters += hop.meters
  }

  next
}

// Returns what would be paid if the path ended here, or none if its last ride has no fare.
pub fn Tally.amount(self) -> Int? {
  claim result == @exact().amount()

  stretches = @yen_for_earlier_stretches + try @fare_so_far(@stretch_meters)
  @yen_for_earlier_rides + ride_amount(stretches, try @fare_so_far(@ride_meters))
}

// Returns an amount that no path that goes on from here can be under, or none if none has a fare.
// That may be less than `amount`, since fares needn't rise with distance.
pub fn Tally.least_amount(self) -> Int? {
  claim result == @exact().least_amount()

  stretches = @yen_for_earlier_stretches + try @scale.least_fare(@stretch_meters)
  @yen_for_earlier_rides + ride_amount(stretches, try @scale.least_fare(@ride_meters))
}

// A ride or a stretch costs nothing until it has some length.
fn Tally.fare_so_far(self, meters: Size) -> u32? {
  claim result == yen_for(@scale.bands, meters)

  if meters == 0 { 0 } else { @scale.fare(meters) }
}
