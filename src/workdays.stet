// Counting in working days, Monday to Friday. A day is a number, as `time.Date.day_number` gives,
// since counting back from a date can go beyond the range of dates.
import time

// Day 0 was a Thursday, so this many days had passed since Monday.
const days_since_monday = 3

pub spec fn is_workday(day: Int) -> Bool { (day + 3).floor_mod(7) < 5 }

// The number of working days before `day`, counted from the Monday before day 0.
pub spec fn workdays_before(day: Int) -> Int {
  (day + 3).floor_div(7) * 5 + min((day + 3).floor_mod(7), 5)
}

pub proof fn only_workdays_are_counted(day: Int) {
  claim workdays_before(day + 1) - workdays_before(day) == if is_workday(day) { 1 } else { 0 }
}

// Returns the last day on which work of `days` working days can start, and end before `due`.
pub fn last_start(due: time.DayNumber, days: Int) -> Int {
  claim is_workday(result) and workdays_before(due) - workdays_before(result) == days

  from_monday = due + days_since_monday
  start = from_monday.floor_div(7) * 5 + min(from_monday.floor_mod(7), 5) - days
  start.floor_div(5) * 7 + start.floor_mod(5) - days_since_monday
}

pub fn describe(day: Int) -> Text {
  number = time.DayNumber.of(day) else return "long ago"
  "{time.Date.from_day_number(number)}"
}
