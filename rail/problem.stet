// The reasons for which the library refuses what it's given.

import time { Date }

pub type Problem =
  | duplicate_line(Text)
  | too_few_stops(Text)
  | stops_out_of_order(Text, Text)
  | repeated_station(Text, Text)
  | empty_route
  | unknown_line(Text)
  | not_on_line(Text, Text)
  | empty_leg(Text)
  | direction_needed(Text)
  | wrong_direction(Text)
  | legs_do_not_join(Text, Text)
  | no_bands
  | bands_out_of_order
  | unknown_fare_table(Text, Date)
  | pass_ends_before_start
  | trip_returns_to(Text)
  | no_fare(Text, Date, Int)
  | unknown_operator(Text)
  | unknown_pass(Text, Text)
  | unknown_claim(Text, Text)
  | claim_needs_fare(Text, Text)
  | empty_name(NameField)
  | unknown_station(Text)
  | destination_is_start(Text)
  | limit_out_of_range(Limit, Int)
  | audit_ends_before_start(Date, Date)

// A field that holds a name or an id. An operator or a station comes with its line's name.
pub type NameField = employee | pass_id | claim_id | line | operator(Text) | station(Text)

// What a search is asked to limit, and the most that it may be asked for. The least is one.
pub table Limit | most: Int {
  legs          | 4
  routes        | 20
}

Problem is Shown {
  fn text(self) -> Text {
    match self {
      :duplicate_line(line) => "two lines are named {line}"
      :too_few_stops(line) => "line {line} has too few stops"
      :stops_out_of_order(line, station) =>
        "on line {line}, {station} is no further along than the stop before it"
      :repeated_station(line, station) => "line {line} stops at {station} twice"
      :empty_route => "the route has no legs"
      :unknown_line(line) => "there is no line named {line}"
      :not_on_line(line, station) => "line {line} doesn't stop at {station}"
      :empty_leg(station) => "a leg starts and ends at {station}"
      :direction_needed(line) => "line {line} is a loop, so a leg on it needs a direction"
      :wrong_direction(line) => "a leg on line {line} heads away from its destination"
      :legs_do_not_join(end, start) => "a leg ends at {end}, but the next one starts at {start}"
      :no_bands => "the fare table has no bands"
      :bands_out_of_order => "each band of a fare table has to reach further than the one before"
      :unknown_fare_table(operator, date) => "{operator} has no fare table that starts on {date}"
      :pass_ends_before_start => "the pass ends before it starts"
      :trip_returns_to(station) => "the trip returns to {station}, so make each way its own trip"
      :no_fare(operator, date, meters) => "{operator} has no fare for {meters} m on {date}"
      :unknown_operator(operator) => "no line is run by {operator}"
      :unknown_pass(employee, id) => "employee {employee} has no pass {id}"
      :unknown_claim(employee, id) => "employee {employee} has no claim {id}"
      :claim_needs_fare(employee, id) => "claim {id} of employee {employee} would have no fare"
      :empty_name(:employee) => "the employee is empty"
      :empty_name(:pass_id) => "the pass's id is empty"
      :empty_name(:claim_id) => "the claim's id is empty"
      :empty_name(:line) => "a line's name is empty"
      :empty_name(:operator(line)) => "the operator of line {line} is empty"
      :empty_name(:station(line)) => "on line {line}, a station's name is empty"
      :unknown_station(station) => "no line stops at {station}"
      :destination_is_start(station) => "the search starts and ends at {station}"
      :limit_out_of_range(limit, given) =>
        "the limit on {limit.name} is {given}, but has to be from 1 to {limit.most}"
      :audit_ends_before_start(first_day, last_day) =>
        "the audit ends on {last_day}, before it starts on {first_day}"
    }
  }
}
