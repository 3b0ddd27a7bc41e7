// Counting in working days, which are Monday to Friday unless the studio is closed. A day is a
// number, as `time.Date.day_number` gives, since counting can go beyond the range of dates.
import time

// Day 0 was a Thursday, so this many days had passed since Monday.
const days_since_monday = 3

pub spec fn is_weekday(day: Int) -> Bool { (day + 3).floor_mod(7) < 5 }

// The number of weekdays before `day`, counted from the Monday before day 0.
spec fn weekdays_before(day: Int) -> Int {
  (day + 3).floor_div(7) * 5 + min((day + 3).floor_mod(7), 5)
}

// Returns the weekday that has `count` others before it.
fn nth_weekday(count: Int) -> Int {
  claim weekdays_before(result) == count and weekdays_before(result + 1) == count + 1

  count.floor_div(5) * 7 + count.floor_mod(5) - days_since_monday
}

pub type Calendar { closed: List<Int> = [] }
  claim every day in @closed { is_weekday(day) }
  claim every i, a in @closed {
    every j, b in @closed { i >= j or a < b }
  }

pub spec fn is_workday(calendar: Calendar, day: Int) -> Bool {
  is_weekday(day) and not calendar.closed.has(day)
}

pub spec fn workdays_before(calendar: Calendar, day: Int) -> Int {
  weekdays_before(day) - calendar.closed.count(closed => closed < day)
}

pub proof fn only_workdays_are_counted(calendar: Calendar, day: Int) {
  claim workdays_before(calendar, day + 1) - workdays_before(calendar, day)
    == if is_workday(calendar, day) { 1 } else { 0 }
}

// A working day comes before another day just if its number is lower.
pub proof fn numbers_are_in_order(calendar: Calendar, workday: Int, day: Int) {
  require is_workday(calendar, workday)
  claim (workday < day) == (workdays_before(calendar, workday) < workdays_before(calendar, day))

  if workday < day {
    counts_never_fall(calendar, workday + 1, day)
  } else {
    counts_never_fall(calendar, day, workday)
  }
}

pub proof fn counts_never_fall(calendar: Calendar, from: Int, to: Int) {
  require from <= to
  decreases to - from
  claim workdays_before(calendar, from) <= workdays_before(calendar, to)

  if from < to {
    only_workdays_are_counted(calendar, from)
    counts_never_fall(calendar, from + 1, to)
  }
}

pub fn Calendar.new(closed: Set<Int> = Set()) -> Calendar {
  claim every day: Int {
    is_workday(result, day) == (is_weekday(day) and not closed.has(day))
  }

  Calendar {
    closed: closed.keys().filter(day => (day + days_since_monday).floor_mod(7) < 5).sorted(),
  }
}

// Working days are numbered in order. Any other day gets the number of the next one.
pub fn Calendar.number_of(self, day: Int) -> Int {
  claim result == workdays_before(self, day)

  from_monday = day + days_since_monday
  weekdays = from_monday.floor_div(7) * 5 + min(from_monday.floor_mod(7), 5)
  weekdays - @closed.partition_point(closed => closed < day)
}

pub fn Calendar.workday(self, number: Int) -> Int {
  claim is_workday(self, result) and workdays_before(self, result) == number

  var low = nth_weekday(number), high = nth_weekday(number + @closed.size) + 1
  while high - low > 1 {
    invariant low < high and workdays_before(self, low) <= number < workdays_before(self, high)

    middle = low + (high - low) / 2
    if @number_of(middle) <= number { low = middle } else { high = middle }
  }

  proof only_workdays_are_counted(self, low)
  low
}

// Returns the last day on which work of `days` working days can start, and end before `due`.
pub fn Calendar.last_start(self, due: time.DayNumber, days: Int) -> Int {
  claim is_workday(self, result)
  claim workdays_before(self, due) - workdays_before(self, result) == days

  @workday(@number_of(due) - days)
}

pub fn describe(day: Int) -> Text {
  number = time.DayNumber.of(day) else return if day < 0 { "long ago" } else { "far ahead" }
  "{time.Date.from_day_number(number)}"
}
