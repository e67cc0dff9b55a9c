// The fares of one table, by distance. Every fare that the library uses is looked up here.

// The fare for any distance up to and including `up_to_meters` that no earlier band reaches.
pub data Band { up_to_meters: u32, yen: u32 }

// Fares needn't rise with distance, so beside each band is the lowest fare from that band on. A
// search needs that at every step, and would otherwise have to read all of the bands for it.
pub type Scale { pub readonly bands: List<Band>, lowest: List<u32> }
  claim are_rising(@bands) and are_lowest_fares(@lowest, @bands)

pub spec fn are_rising(bands: [Band]) -> Bool {
  every later, band in bands {
    every earlier in 0..later { bands[earlier].up_to_meters < band.up_to_meters }
  }
}

spec fn are_lowest_fares(lowest: [u32], bands: [Band]) -> Bool {
  lowest.size == bands.size and every at, yen in lowest {
    (every later in at..bands.size { yen <= bands[later].yen })
      and any later in at..bands.size { yen == bands[later].yen }
  }
}

// The scale of an operator that has no table yet.
pub const no_fares: Scale = Scale.new([])

pub fn Scale.new(bands: [Band]) -> Scale {
  proved require are_rising(bands)
  claim result.bands == bands

  Scale { bands, lowest: lowest_fares(bands) }
}

fn lowest_fares(bands: [Band]) -> List<u32> {
  claim are_lowest_fares(result, bands)

  var lowest = bands.map(band => band.yen)
  for at in reverse 1..bands.size { lowest[at - 1] = min(lowest[at - 1], lowest[at]) }
  lowest
}

// Returns none for a distance beyond the last band, since any fare for it would be a guess.
pub fn Scale.fare(self, meters: Int) -> u32? {
  claim result == fare_at(@bands, meters)
  claim (result is none) == @bands.all(band => band.up_to_meters < meters)
  claim every at, band in @bands {
    if meters <= band.up_to_meters and @bands[..at].all(earlier => earlier.up_to_meters < meters) {
      result == band.yen
    }
  }

  @bands.get(@band_for(meters))?.yen
}

// Returns the lowest fare for this distance or any longer one. No ticket is needed to go nowhere.
pub fn Scale.least_fare(self, meters: Size) -> u32? {
  claim result == least_yen_for(@bands, meters)

  if meters == 0 { 0 } else { @lowest.get(@band_for(meters)) }
}

// Most rides end within this many bands. They look no further, so a nationwide table doesn't slow
// them.
const nearby_bands = 32

// Returns the position of the first band that reaches this far, or the end if none does.
fn Scale.band_for(self, meters: Int) -> Size {
  claim result <= @bands.size
  claim every at, band in @bands { (at < result) == (band.up_to_meters < meters) }

  is_nearby = @bands.get(nearby_bands) is some(band) and meters <= band.up_to_meters
  bands = @bands[..if is_nearby { nearby_bands } else { @bands.size }]
  bands.partition_point(band => band.up_to_meters < meters)
}

pub spec fn fare_at(bands: [Band], meters: Int) -> u32? {
  bands.first_where(band => meters <= band.up_to_meters)?.yen
}

// What a stretch costs, which is nothing until it has some length.
pub spec fn yen_for(bands: [Band], meters: Int) -> u32? {
  if meters <= 0 { 0 } else { fare_at(bands, meters) }
}

pub spec fn least_yen_for(bands: [Band], meters: Int) -> u32? {
  claim every band in bands {
    if meters <= band.up_to_meters { result is some(least) and least <= band.yen }
  }

  claim if meters > 0 and result is some(least) {
    any band in bands { meters <= band.up_to_meters and band.yen == least }
  }

  if meters <= 0 { return 0 }
  last = bands.last() else return none
  lowest = least_yen_for(bands[..bands.size - 1], meters)
  if meters <= last.up_to_meters { min(lowest else last.yen, last.yen) } else { lowest }
}
