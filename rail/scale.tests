import ./fares { fare_for }

test "a scale has the table's fares, and the lowest of those for any longer ride" (
  steps: List<(u8, u8)>,
  meters: u16,
) {
  var bands = List<Band>(), reach: u32 = 0
  for (width, yen) in steps {
    reach += u32(width) + 1
    bands.push(Band { up_to_meters: reach, yen })
  }

  lowest = lowest_fares(bands)
  scale = Scale.new(bands, lowest)
  distance = 1 + Int(meters) % (reach + 1)
  expect scale.fare(distance) == fare_for(bands, distance)
  expect scale.least_fare(distance)
    == bands.filter(band => distance <= band.up_to_meters).map(band => band.yen).min()
}
