// Books the press's days. The diary depends only on the runs and the settings, so it's made afresh
// at each pass. Days are known by their numbers among the working days, so a closed one has none.
import time
import ./lots { InkOrder, Lot, Work }
import ./orders { Order }
import ./presses { Press, day_minutes }
import ./workdays

// `days` has the day of each of the work's lots.
pub data Booking { work: Work, days: List<Int> }

// What's booked on one day.
type Page { lots: List<Lot> = [], inks: Set<Text> = Set(), minutes: Int = 0 }

pub type Diary {
  press: Press,
  first_day: Int,
  pages: Map<Int, Page> = Map(),
  bookings: List<Booking> = [],
}

fn Page.minutes_with(self, press: Press, lot: Lot) -> Int {
  printing = (day_minutes * Int(lot.sheets)).ceil_div(press.sheets_per_day)
  if @lots.is_empty() { return printing }
  wash = if @inks.has(lot.ink) { 0 } else { press.wash_minutes }
  @minutes + press.setup_minutes + wash + printing
}

fn Page.add(edit self, press: Press, lot: Lot) {
  @minutes = @minutes_with(press, lot)
  @lots.push(lot)
  @inks.add(lot.ink)
}

// No lot takes more than a day, so an empty one has room for any.
fn Diary.has_room(self, day: Int, lot: Lot) -> Bool {
  page = @pages.get(day) else return true
  page.minutes_with(@press, lot) <= day_minutes
}

fn Diary.add(edit self, work: Work, take days: List<Int>) {
  for at, lot in work.lots { @pages.get_or_insert(days[at], Page {}).add(@press, lot) }
  @bookings.push(Booking { work, days })
}

fn Diary.earliest_days(self, work: Work) -> List<Int> {
  var days = List<Int>(), day = @first_day
  for lot in work.lots {
    while not @has_room(day, lot) { day += 1 }
    days.push(day)
    day += 1
  }

  days
}

// Returns none if the work can't be done in time.
fn Diary.latest_days(self, work: Work) -> List<Int>? {
  var days = List.filled(work.lots.size, 0)
  var day = try work.jobs.map(job => last_day_to_print(@press, job)).min()
  for at, lot in reverse work.lots {
    while day >= @first_day and not @has_room(day, lot) { day -= 1 }
    if day < @first_day { return none }
    days[at] = day
    day -= 1
  }

  days
}

fn last_day_to_print(press: Press, job: Order) -> Int {
  press.calendar.number_of(job.note.due.day_number()) - press.finishing_days - 1
}

// What the printer has taken goes as early as it can. Planned runs go as late as they can, so that
// they can wait for more jobs, and those that can't be on time take what room is left.
pub fn book(press: Press, today: time.Date, printing: [Work], planned: [Work]) -> Diary {
  var diary = Diary { press, first_day: press.calendar.number_of(today.day_number()) }
  for work in printing.sorted_by(work => work.run[..]) {
    diary.add(work, diary.earliest_days(work))
  }

  var left = List<Work>()
  for work in planned.sorted_by(work => work.run[..]) {
    if diary.latest_days(work) is some(days) { diary.add(work, days) } else { left.push(work) }
  }

  for work in left { diary.add(work, diary.earliest_days(work)) }
  diary
}

pub fn Diary.booking_of(self, jobs: [Order]) -> read Booking? {
  @bookings.first_where(booking => booking.work.jobs == jobs)
}

pub fn Booking.starts_after(self, press: Press, today: time.Date) -> Bool {
  first = @days.first() else return false
  press.calendar.workday(first) > today.day_number()
}

pub fn Booking.late_jobs(self, press: Press) -> List<Text> {
  last = @days.last() else return []
  @work.jobs.filter(job => last > last_day_to_print(press, job)).map(job => job.name)
}

// The lines of DIARY.txt.
pub fn Diary.lines(self, order: InkOrder) -> List<Text> {
  var lines = @late_lines()
  for day in @pages.keys().sorted() {
    page = @pages.get(day) else panic("that's one of its keys")
    date = workdays.describe(@press.calendar.workday(day))
    lines.push("{date}: {page.minutes} min, {(page.inks.size - 1).with_noun("wash", "washes")}")
    for lot in page.lots.sorted_by(lot => (order.place(lot.ink), lot.ink[..], lot.run[..])) {
      lines.push("  {lot.ink}: {lot.sheets.with_noun("sheet", "sheets")} of {lot.run}")
    }
  }

  if lines.is_empty() { ["nothing"] } else { lines }
}

// Work ends before its due date, so a job is ready on the day after its finishing.
fn Diary.late_lines(self) -> List<Text> {
  var late = List<(Text, Int)>()
  for booking in @bookings {
    last = booking.days.last() else continue
    ready = @press.calendar.workday(last + @press.finishing_days) + 1
    for job in booking.late_jobs(@press) { late.push((job, ready)) }
  }

  late.sorted().map(((job, ready)) => "Late: {job}, ready {workdays.describe(ready)}")
}
