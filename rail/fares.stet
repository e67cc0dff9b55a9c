// Each operator's fares by distance, and the dates from which they apply.

import time { Date }
import ./problem { Problem }
import ./scale { Scale, are_lowest_fares, lowest_fares }

// The fare for any distance up to and including `up_to_meters` that no earlier band reaches.
pub data Band { up_to_meters: u32, yen: u32 }

// A table applies from its first day until the operator's next table starts.
pub data FareTable { operator: Text, first_day: Date, bands: List<Band> }

pub spec fn FareTable.is_valid(self) -> Bool {
  @bands.size > 0
    and every at in 1..@bands.size { @bands[at - 1].up_to_meters < @bands[at].up_to_meters }
}

pub spec fn are_rising(bands: [Band]) -> Bool {
  every later, band in bands {
    every earlier in 0..later { bands[earlier].up_to_meters < band.up_to_meters }
  }
}

// A table, with what a search would otherwise have to read all of its bands for.
type Revision { table: FareTable, lowest: List<u32> }
  claim are_rising(@table.bands) and are_lowest_fares(@lowest, @table.bands)

pub type Fares { tables: Map<Text, List<Revision>> }
  claim every operator, revisions in @tables {
    every revision in revisions { revision.table.operator == operator }
  }
  // No two of an operator's tables start on the same day.
  claim every _, revisions in @tables {
    every later in 0..revisions.size {
      every earlier in 0..later {
        revisions[earlier].table.first_day != revisions[later].table.first_day
      }
    }
  }

pub spec fn Fares.has(self, table: FareTable) -> Bool {
  @tables.get(table.operator) is some(revisions)
    and any revision in revisions { revision.table == table }
}

pub spec fn Fares.has_no_empty_operator(self) -> Bool {
  every table: FareTable {
    if @has(table) { table.operator != "" }
  }
}

pub spec fn Fares.has_table_from(self, operator: Str, first_day: Date) -> Bool {
  @tables.get(operator) is some(revisions)
    and any revision in revisions { revision.table.first_day == first_day }
}

// The two have the same tables, apart from the operator's one that starts on that day.
pub spec fn Fares.matches_except(self, other: Fares, operator: Str, first_day: Date) -> Bool {
  every table: FareTable {
    (table.operator == operator and table.first_day == first_day) or @has(table) == other.has(table)
  }
}

pub fn Fares.new() -> Fares {
  claim every table: FareTable { not result.has(table) }

  Fares { tables: Map() }
}

// Returns these fares with one more table, which replaces any of its operator's that starts on the
// same day.
pub fn Fares.with_table(self, table: FareTable) -> Fares fails Problem {
  claim succeeds == table.is_valid()
  claim if succeeds {
    result.has(table) and result.matches_except(self, table.operator, table.first_day)
  }

  if table.bands.is_empty() { fail :no_bands }
  for at in 1..table.bands.size {
    if table.bands[at].up_to_meters <= table.bands[at - 1].up_to_meters { fail :bands_out_of_order }
  }

  var tables = copy @tables
  edit revisions = tables.get_or_insert(table.operator, [])
  revisions.retain(other => other.table.first_day != table.first_day)
  revisions.push(Revision { table, lowest: lowest_fares(table.bands) })
  Fares { tables }
}

pub fn Fares.without_table(self, operator: Str, first_day: Date) -> Fares fails Problem {
  claim succeeds == @has_table_from(operator, first_day)
  claim if succeeds {
    not result.has_table_from(operator, first_day)
      and result.matches_except(self, operator, first_day)
  }

  var tables = copy @tables
  edit revisions = tables.get(operator) else fail :unknown_fare_table(operator, first_day)
  at = revisions.find_where(revision => revision.table.first_day == first_day)
    else fail :unknown_fare_table(operator, first_day)
  _ = revisions.remove(at)
  Fares { tables }
}

// Returns the bands of the operator's latest table that has started by `date`. There are none
// before its first table starts.
pub fn Fares.bands_on(self, operator: Str, date: Date) -> [Band] {
  claim if (every table: FareTable { not @has_started(table, operator, date) }) {
    result.is_empty()
  } else {
    any table: FareTable {
      table.bands == result and @has_started(table, operator, date) and every other: FareTable {
        if @has_started(other, operator, date) { other.first_day <= table.first_day }
      }
    }
  }

  @scale_on(operator, date).bands
}

spec fn Fares.has_started(self, table: FareTable, operator: Str, date: Date) -> Bool {
  @has(table) and table.operator == operator and table.first_day <= date
}

pub fn Fares.scale_on(self, operator: Str, date: Date) -> Scale {
  from self

  if @tables.get(operator) is some(revisions)
      and revisions.max_by(each => (each.table.first_day <= date, each.table.first_day))
        is some(latest)
      and latest.table.first_day <= date {
    Scale.new(latest.table.bands, latest.lowest)
  } else {
    Scale.new([], [])
  }
}

// A table doesn't apply to another operator, or before its first day.
pub proof fn a_table_has_no_other_effect(
  before: Fares,
  after: Fares,
  operator: Str,
  first_day: Date,
  other: Str,
  date: Date,
) {
  require after.matches_except(before, operator, first_day), other != operator or date < first_day
  claim after.bands_on(other, date) == before.bands_on(other, date)
}

// Returns none for a distance beyond the last band, since any fare for it would be a guess.
pub fn fare_for(bands: [Band], meters: Int) -> u32? {
  claim (result is none) == bands.all(band => band.up_to_meters < meters)
  claim every at, band in bands {
    if meters <= band.up_to_meters and bands[..at].all(earlier => earlier.up_to_meters < meters) {
      result == band.yen
    }
  }

  bands.first_where(band => meters <= band.up_to_meters)?.yen
}
