import ./helpers { day, fare_table }

fn flat_fare(first_day: Str, yen: u32) -> FareTable { fare_table("East", first_day, [(99, yen)]) }

fn fare_on(fares: Fares, date: Str) -> u32? { fares.scale_on("East", day(date)).fare(1000) }

test "the latest table that has started applies, whatever order they came in" {
  fares = Fares.new()
    .with_table(flat_fare("2027-04-01", 160))
    .with_table(flat_fare("9999-12-31", 999))
    .with_table(flat_fare("2026-01-01", 150))

  expect fare_on(fares, "2025-12-31") is none
  expect fare_on(fares, "2026-01-01") == 150
  expect fare_on(fares, "2027-03-31") == 150
  expect fare_on(fares, "2027-04-01") == 160
  expect fare_on(fares, "9999-12-31") == 999
  expect fares.scale_on("Metro", day("2027-04-01")).bands.is_empty()
}

test "a table replaces one that starts on the same day" {
  fares = Fares.new().with_table(flat_fare("2026-01-01", 150))
  corrected = fares.with_table(flat_fare("2026-01-01", 140))
  expect fare_on(corrected, "2026-06-01") == 140
  expect fare_on(corrected.without_table("East", day("2026-01-01")), "2026-06-01") is none
}

test "removing a table brings back the one before it" {
  fares =
    Fares.new().with_table(flat_fare("2026-01-01", 150)).with_table(flat_fare("2027-04-01", 160))

  expect fare_on(fares.without_table("East", day("2027-04-01")), "2027-05-01") == 150
  expect fares.without_table("East", day("2027-04-02")) fails :unknown_fare_table("East", _)
  expect fares.without_table("Metro", day("2027-04-01")) fails :unknown_fare_table("Metro", _)
}

test "a table needs bands, in order of distance" {
  expect Fares.new().with_table(fare_table("East", "2026-01-01", [])) fails :no_bands
  expect Fares.new().with_table(fare_table("East", "2026-01-01", [
    (6, 190),
    (each(3, 6), 150),
  ])) fails :bands_out_of_order
}
