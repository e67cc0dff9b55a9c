import ./sample { east_fares }

test "a band includes its limit, and the next one starts a meter later" {
  scale = Scale.new(east_fares().bands)
  expect scale.fare(1) == 150
  expect scale.fare(3000) == 150
  expect scale.fare(3001) == 190
  expect scale.fare(15_000) == 320
  expect scale.fare(15_001) is none
}

test "a long table has the same limits, among its nearby bands and beyond them" {
  scale =
    Scale.new(List.filled_by(100, at => Band { up_to_meters: u32(at + 1) * 1000, yen: u32(at) }))
  at = each(0..100)
  expect scale.fare(at * 1000 + each(1, 1000)) == u32(at)
  expect scale.fare(100_001) is none
}

test "a scale has the table's fares, and the lowest of those for any longer ride" (
  steps: List<(u8, u8)>,
  meters: u16,
) {
  var bands = List<Band>(), reach: u32 = 0
  for (width, yen) in steps {
    reach += u32(width) + 1
    bands.push(Band { up_to_meters: reach, yen })
  }

  scale = Scale.new(bands)
  distance = 1 + Int(meters) % (reach + 1)
  far_enough = bands.filter(band => distance <= band.up_to_meters).map(band => band.yen)
  expect scale.fare(distance) == far_enough.first()
  expect scale.least_fare(distance) == far_enough.min()
}
