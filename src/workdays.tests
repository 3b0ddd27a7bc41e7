import ./samples { date }

fn start(due: Str, days: Int) -> Text {
  describe(Calendar.new().last_start(date(due).day_number(), days))
}

// 2027-03-19 is a Friday.
test start {
  "2027-03-19", 2 => "2027-03-17"
  "2027-03-19", 5 => "2027-03-12"
  "2027-03-20", 2 => "2027-03-18"
  "2027-03-21", 2 => "2027-03-18"
  "2027-03-22", 2 => "2027-03-18"
  "2027-03-23", 2 => "2027-03-19"
  "9999-12-31", 1 => "9999-12-30"
  "0000-01-01", 9 => "long ago"
}

test "counting back agrees with stepping through a calendar" (
  due: time.Date,
  days: u8,
  closed_offsets: List<i8>,
) {
  closed = Set.of(closed_offsets.map(offset => Int(due.day_number()) + offset))
  var day = due, left = Int(days) + 1
  while left > 0 {
    day = day.plus_days(-1) else return
    if day.weekday() <= 5 and not closed.has(day.day_number()) { left -= 1 }
  }

  expect Calendar.new(closed).last_start(due.day_number(), Int(days) + 1) == day.day_number()
}

test "a working day may be beyond the last date" {
  calendar = Calendar.new()
  last = calendar.number_of(date("9999-12-31").day_number())
  expect describe(calendar.workday(last + 1)) == "far ahead"
}
