import ./helpers { day, fare_table }
import ./sample { east_fares }

test "a band includes its limit, and the next one starts a meter later" {
  bands = east_fares().bands
  expect fare_for(bands, 1) == 150
  expect fare_for(bands, 3000) == 150
  expect fare_for(bands, 3001) == 190
  expect fare_for(bands, 15_000) == 320
  expect fare_for(bands, 15_001) is none
}

fn flat_fare(first_day: Str, yen: u32) -> FareTable { fare_table("East", first_day, [(99, yen)]) }

fn fare_on(fares: Fares, date: Str) -> u32? { fare_for(fares.bands_on("East", day(date)), 1000) }

test "the latest table that has started applies, whatever order they came in" {
  fares = Fares.new()
    .with_table(flat_fare("2027-04-01", 160))
    .with_table(flat_fare("9999-12-31", 999))
    .with_table(flat_fare("2026-01-01", 150))

  expect fare_on(fares, "2025-12-31") is none
  expect fare_on(fares, "2026-01-01") == 150
  expect fare_on(fares, "2027-03-31") == 150
  expect fare_on(fares, "2027-04-01") == 160
  expect fare_on(fares, "9999-12-31") == 999
  expect fares.bands_on("Metro", day("2027-04-01")).is_empty()
}

test "a table replaces one that starts on the same day" {
  fares = Fares.new().with_table(flat_fare("2026-01-01", 150))
  corrected = fares.with_table(flat_fare("2026-01-01", 140))
  expect fare_on(corrected, "2026-06-01") == 140
  expect fare_on(corrected.without_table("East", day("2026-01-01")), "2026-06-01") is none
}

test "removing a table brings back the one before it" {
  fares =
    Fares.new().with_table(flat_fare("2026-01-01", 150)).with_table(flat_fare("2027-04-01", 160))

  expect fare_on(fares.without_table("East", day("2027-04-01")), "2027-05-01") == 150
  expect fares.without_table("East", day("2027-04-02")) fails :unknown_fare_table("East", _)
  expect fares.without_table("Metro", day("2027-04-01")) fails :unknown_fare_table("Metro", _)
}

test "a table needs bands, in order of distance" {
  expect Fares.new().with_table(fare_table("East", "2026-01-01", [])) fails :no_bands
  expect Fares.new().with_table(fare_table("East", "2026-01-01", [
    (6, 190),
    (each(3, 6), 150),
  ])) fails :bands_out_of_order
}
