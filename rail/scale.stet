// A fare table as a search reads it, which is for a great many distances.

import ./fares { Band, are_rising }
import ./pricing { fare_at }

// Fares needn't rise with distance, so beside each band is the lowest fare from that band on.
pub type Scale { pub readonly bands: [Band], lowest: [u32] }
  claim are_rising(@bands) and are_lowest_fares(@lowest, @bands)

pub spec fn are_lowest_fares(lowest: [u32], bands: [Band]) -> Bool {
  lowest.size == bands.size and every at, yen in lowest {
    (every later in at..bands.size { yen <= bands[later].yen })
      and any later in at..bands.size { yen == bands[later].yen }
  }
}

pub fn lowest_fares(bands: [Band]) -> List<u32> {
  claim are_lowest_fares(result, bands)

  var lowest = bands.map(band => band.yen)
  for at in reverse 1..bands.size { lowest[at - 1] = min(lowest[at - 1], lowest[at]) }
  lowest
}

pub fn Scale.new(bands: [Band], lowest: [u32]) -> Scale {
  proved require are_rising(bands) and are_lowest_fares(lowest, bands)

  Scale { bands, lowest }
}

// Returns none beyond the last band. No ticket is needed to go nowhere.
pub fn Scale.fare(self, meters: Size) -> u32? {
  claim result == yen_for(@bands, meters)

  if meters == 0 { 0 } else { @bands.get(@band_for(meters))?.yen }
}

// Returns the lowest fare for this distance or any longer one.
pub fn Scale.least_fare(self, meters: Size) -> u32? {
  claim result == least_yen_for(@bands, meters)

  if meters == 0 { 0 } else { @lowest.get(@band_for(meters)) }
}

fn Scale.band_for(self, meters: Size) -> Size {
  claim result <= @bands.size
  claim every at, band in @bands { (at < result) == (band.up_to_meters < meters) }

  @bands.partition_point(band => band.up_to_meters < meters)
}

pub spec fn yen_for(bands: [Band], meters: Int) -> u32? {
  if meters <= 0 { 0 } else { fare_at(bands, meters) }
}

pub spec fn least_yen_for(bands: [Band], meters: Int) -> u32? {
  claim every band in bands {
    if meters <= band.up_to_meters { result is some(least) and least <= band.yen }
  }

  claim if meters > 0 and result is some(least) {
    any band in bands { meters <= band.up_to_meters and band.yen == least }
  }

  if meters <= 0 { return 0 }
  last = bands.last() else return none
  lowest = least_yen_for(bands[..bands.size - 1], meters)
  if meters <= last.up_to_meters { min(lowest else last.yen, last.yen) } else { lowest }
}
