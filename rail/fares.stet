// Each operator's fare tables, and the dates from which they apply.

import time { Date }
import ./problem { Problem }
import ./scale { Band, Scale, no_fares }

// A table as a caller gives it. It applies from its first day until the operator's next one starts.
pub data FareTable { operator: Text, first_day: Date, bands: List<Band> }

pub spec fn FareTable.is_valid(self) -> Bool {
  @bands.size > 0
    and every at in 1..@bands.size { @bands[at - 1].up_to_meters < @bands[at].up_to_meters }
}

// Each table is kept as a scale, under its operator and its first day.
pub type Fares { tables: Map<Text, Map<Date, Scale>> }

pub spec fn Fares.has(self, table: FareTable) -> Bool {
  @tables.get(table.operator) is some(scales)
    and scales.get(table.first_day) is some(scale)
    and scale.bands == table.bands
}

pub spec fn Fares.has_no_empty_operator(self) -> Bool {
  every table: FareTable {
    if @has(table) { table.operator != "" }
  }
}

pub spec fn Fares.has_table_from(self, operator: Str, first_day: Date) -> Bool {
  @tables.get(operator) is some(scales) and scales.has(first_day)
}

// The two have the same tables, apart from the operator's one that starts on that day.
pub spec fn Fares.matches_except(self, other: Fares, operator: Str, first_day: Date) -> Bool {
  every table: FareTable {
    (table.operator == operator and table.first_day == first_day) or @has(table) == other.has(table)
  }
}

pub fn Fares.new() -> Fares {
  claim every table: FareTable { not result.has(table) }

  Fares { tables: Map() }
}

// Returns these fares with one more table, which replaces any of its operator's that starts on the
// same day.
pub fn Fares.with_table(self, table: FareTable) -> Fares fails Problem {
  claim succeeds == table.is_valid()
  claim if succeeds {
    result.has(table) and result.matches_except(self, table.operator, table.first_day)
  }

  if table.bands.is_empty() { fail :no_bands }
  for at in 1..table.bands.size {
    if table.bands[at].up_to_meters <= table.bands[at - 1].up_to_meters { fail :bands_out_of_order }
  }

  var tables = copy @tables
  tables.get_or_insert(table.operator, Map())[table.first_day] = Scale.new(table.bands)
  Fares { tables }
}

pub fn Fares.without_table(self, operator: Str, first_day: Date) -> Fares fails Problem {
  claim succeeds == @has_table_from(operator, first_day)
  claim if succeeds {
    not result.has_table_from(operator, first_day)
      and result.matches_except(self, operator, first_day)
  }

  var tables = copy @tables
  edit scales = tables.get(operator) else fail :unknown_fare_table(operator, first_day)
  _ = scales.swap_remove(first_day) else fail :unknown_fare_table(operator, first_day)
  Fares { tables }
}

// Returns the scale of the operator's latest table that has started by `date`. It has no bands
// before the first table starts.
pub fn Fares.scale_on(self, operator: Str, date: Date) -> read Scale {
  from self
  claim if (every table: FareTable { not @has_started(table, operator, date) }) {
    result.bands.is_empty()
  } else {
    any table: FareTable {
      table.bands == result.bands
        and @has_started(table, operator, date)
        and every other: FareTable {
          if @has_started(other, operator, date) { other.first_day <= table.first_day }
        }
    }
  }

  scales = @tables.get(operator) else return no_fares
  var latest: read Scale = no_fares, latest_day: Date? = none
  for first_day, scale in scales {
    invariant if latest_day is some(day) {
      day <= date and scales.get(day) is some(kept) and kept == latest
    } else {
      latest.bands.is_empty()
    }

    invariant every done, _ in scales {
      _rest.has(done) or date < done or (latest_day is some(day) and done <= day)
    }

    if date < first_day { continue }
    if latest_day is some(day) and first_day < day { continue }
    latest = scale
    latest_day = first_day
  }

  prove if latest_day is some(first_day) {
    @has_started(FareTable { operator, first_day, bands: latest.bands }, operator, date)
  }

  latest
}

spec fn Fares.has_started(self, table: FareTable, operator: Str, date: Date) -> Bool {
  @has(table) and table.operator == operator and table.first_day <= date
}

// A table doesn't apply to another operator, or before its first day.
pub proof fn a_table_has_no_other_effect(
  before: Fares,
  after: Fares,
  operator: Str,
  first_day: Date,
  other: Str,
  date: Date,
) {
  require after.matches_except(before, operator, first_day), other != operator or date < first_day
  claim after.scale_on(other, date) == before.scale_on(other, date)
}
