// Books the press's days. The diary depends only on the runs and the settings, so it's made afresh
// at each pass. Days are known by their numbers among the working days, so a closed one has none.
import time
import ./lots { InkOrder, Lot, Work }
import ./orders { Order }
import ./presses { Press, day_minutes }
import ./workdays { workdays_before }

// `days` has the day of each of the work's lots.
pub data Booking { work: Work, days: List<Int> }

// What's booked on one day.
type Page { lots: List<Lot> = [], inks: Set<Text> = Set(), minutes: Int = 0 }

pub type Diary {
  pub readonly press: Press,
  pub readonly first_day: Int,
  pages: Map<Int, Page> = Map(),
  pub readonly bookings: List<Booking> = [],
}
  // No day is booked beyond its minutes.
  claim every _, page in @pages { adds_up(@press, page) and page.minutes <= 480 }
  // Each lot of a booked run is booked once, in order, and nothing else is.
  claim every booking in @bookings { is_in_order(booking.work, booking.days, @first_day) }
  claim every day: Int {
    lots_on(@pages, day) == @bookings.flat_map(booking => lot_on(booking.work, booking.days, day))
  }

spec fn printing_minutes(press: Press, lot: Lot) -> Int {
  (480 * lot.sheets).ceil_div(press.sheets_per_day)
}

spec fn adds_up(press: Press, page: Page) -> Bool {
  (every ink: Text {
    page.inks.has(ink) == any lot in page.lots { lot.ink == ink }
  })
    and page.minutes
      == page.lots.sum(lot => printing_minutes(press, lot))
        + max(page.lots.size - 1, 0) * press.setup_minutes
        + max(page.inks.size - 1, 0) * press.wash_minutes
}

// Each lot has a day, which is later than that of the lot before.
pub spec fn is_in_order(work: Work, days: [Int], first_day: Int) -> Bool {
  days.size == work.lots.size and every i, day in days {
    day >= first_day and every j, later in days { i >= j or day < later }
  }
}

spec fn lots_on(pages: Map<Int, Page>, day: Int) -> [Lot] {
  if pages.get(day) is some(page) { page.lots } else { [] }
}

spec fn lot_on(work: Work, days: [Int], day: Int) -> [Lot] {
  if days.find(day) is some(at) and at < work.lots.size { [work.lots[at]] } else { [] }
}

fn Page.minutes_with(self, press: Press, lot: Lot) -> Int {
  printing = (day_minutes * Int(lot.sheets)).ceil_div(press.sheets_per_day)
  if @lots.is_empty() { return printing }
  wash = if @inks.has(lot.ink) { 0 } else { press.wash_minutes }
  @minutes + press.setup_minutes + wash + printing
}

fn Page.add(edit self, press: Press, lot: Lot) {
  proved require adds_up(press, self)
  claim adds_up(press, self) and @lots == old @lots + [lot]
  claim @minutes == (old self).minutes_with(press, lot)

  prove if @lots.first() is some(first) { @inks.has(first.ink) }
  @minutes = @minutes_with(press, lot)
  @lots.push(lot)
  @inks.add(lot.ink)
  prove @inks.size == (old @inks).size + if (old @inks).has(lot.ink) { 0 } else { 1 }
  prove (old @lots).is_empty() == (old @inks).is_empty()
  prove @lots.sum(each => printing_minutes(press, each))
    == (old @lots).sum(each => printing_minutes(press, each)) + printing_minutes(press, lot)
}

// No lot takes more than a day, so an empty one has room for any.
fn Diary.has_room(self, day: Int, lot: Lot) -> Bool {
  page = @pages.get(day) else return Page {}.minutes_with(@press, lot) <= day_minutes
  page.minutes_with(@press, lot) <= day_minutes
}

spec fn can_book(diary: Diary, work: Work, days: [Int]) -> Bool {
  is_in_order(work, days, diary.first_day)
    and every at, day in days { diary.has_room(day, work.lots[at]) }
}

fn Diary.add(edit self, work: Work, take days: List<Int>) {
  proved require can_book(self, work, days)
  claim @bookings == old @bookings + [Booking { work, days: old days }]
  claim @press == old @press and @first_day == old @first_day

  for at, lot in work.lots {
    invariant every _, page in @pages { adds_up(@press, page) and page.minutes <= 480 }
    invariant every i in at..days.size { identical(@pages.get(days[i]), (old @pages).get(days[i])) }
    invariant every day: Int {
      lots_on(@pages, day) == lots_on(old @pages, day) + lot_on(work, days[..at], day)
    }

    @pages.get_or_insert(days[at], Page {}).add(@press, lot)
  }

  @bookings.push(Booking { work, days })
}

fn Diary.earliest_days(self, work: Work, start: Int) -> List<Int> {
  proved require start >= @first_day
  claim can_book(self, work, result) and every day in result { day >= start }

  var days = List<Int>(), day = start
  for at, lot in work.lots {
    invariant days.size == at and day >= start
    invariant every i, earlier in days {
      start <= earlier < day
        and @has_room(earlier, work.lots[i])
        and every j in 0..i { days[j] < earlier }
    }

    while not @has_room(day, lot) { day += 1 }
    days.push(day)
    day += 1
  }

  days
}

// Returns none if the work can't be done in time.
fn Diary.latest_days(self, work: Work, start: Int) -> List<Int>? {
  proved require start >= @first_day
  claim if result is some(days) {
    can_book(self, work, days) and every day in days { day >= start }
  }

  var days = List.filled(work.lots.size, 0)
  var day = try work.jobs.map(job => last_day_to_print(@press, job)).min()
  for at, lot in reverse work.lots {
    invariant every i in at..days.size {
      days[i] > day
        and days[i] >= start
        and @has_room(days[i], work.lots[i])
        and every j in i + 1..days.size { days[i] < days[j] }
    }

    while day >= start and not @has_room(day, lot) { day -= 1 }
    if day < start { return none }
    days[at] = day
    day -= 1
  }

  days
}

fn last_day_to_print(press: Press, job: Order) -> Int {
  press.calendar.number_of(job.note.due.day_number()) - press.finishing_days - 1
}

spec fn is_past_holds(press: Press, work: Work, day: Int) -> Bool {
  every job in work.jobs {
    if job.note.hold() is some(hold) { day >= workdays_before(press.calendar, hold.day_number()) }
  }
}

fn first_day_to_print(press: Press, work: Work, today: time.Date) -> Int {
  claim result >= workdays_before(press.calendar, today.day_number())
  claim is_past_holds(press, work, result)

  start = orders.first_free_day(work.jobs, today).day_number()

  prove every day: Int {
    if day <= start {
      workdays_before(press.calendar, day) <= workdays_before(press.calendar, start)
    }
  } by {
    workdays.counts_never_fall(press.calendar, day, start)
  }

  press.calendar.number_of(start)
}

spec fn times_booked(diary: Diary, work: Work) -> Int {
  diary.bookings.count(booking => booking.work == work)
}

// What the printer has taken goes as early as it can. Planned runs go as late as they can, so that
// they can wait for more jobs, and those that can't be on time take what room is left.
pub fn book(press: Press, today: time.Date, printing: [Work], planned: [Work]) -> Diary {
  claim result.press == press
  claim result.first_day == workdays_before(press.calendar, today.day_number())

  // Each run is booked once.
  claim every work: Work {
    times_booked(result, work)
      == printing.count(other => other == work) + planned.count(other => other == work)
  }

  // No job is booked before its hold ends, unless the printer has taken it.
  claim every booking in result.bookings {
    printing.has(booking.work)
      or every day in booking.days { is_past_holds(press, booking.work, day) }
  }

  var diary = Diary { press, first_day: press.calendar.number_of(today.day_number()) }
  taken = printing.sorted_by(work => work.run[..])
  for at, work in taken {
    invariant every any_work: Work {
      times_booked(diary, any_work) == taken[..at].count(other => other == any_work)
    }

    diary.add(work, diary.earliest_days(work, diary.first_day))
  }

  var left = List<Work>()

  // The later a run's hold ends, the fewer days it can take, so the sooner it chooses.
  offered = planned.sorted_by(work => {
    (-orders.first_free_day(work.jobs, today).day_number(), work.run[..])
  })

  for at, work in offered {
    invariant every any_work: Work {
      times_booked(diary, any_work) + left.count(other => other == any_work)
        == printing.count(other => other == any_work)
          + offered[..at].count(other => other == any_work)
    }

    start = first_day_to_print(press, work, today)
    if diary.latest_days(work, start) is some(days) {
      diary.add(work, days)
    } else {
      left.push(work)
    }
  }

  left.sort_by(work => work.run[..])
  spec on_time = diary
  for at, work in left {
    invariant every any_work: Work {
      times_booked(diary, any_work)
        == times_booked(on_time, any_work) + left[..at].count(other => other == any_work)
    }

    diary.add(work, diary.earliest_days(work, first_day_to_print(press, work, today)))
  }

  diary
}

pub fn Diary.booking_of(self, jobs: [Order]) -> read Booking? {
  @bookings.first_where(booking => booking.work.jobs == jobs)
}

pub fn Booking.starts_after(self, press: Press, today: time.Date) -> Bool {
  first = @days.first() else return false
  first >= press.calendar.number_of(today.day_number() + 1)
}

pub fn Booking.late_jobs(self, press: Press) -> List<Text> {
  last = @days.last() else return []
  @work.jobs.filter(job => last > last_day_to_print(press, job)).map(job => job.name)
}

// The lines of DIARY.txt.
pub fn Diary.lines(self, ink_order: InkOrder) -> List<Text> {
  var lines = @late_lines()
  for day in @pages.keys().sorted() {
    page = @pages.get(day) else panic("that's one of its keys")
    date = workdays.describe(@press.calendar.workday(day))
    lines.push("{date}: {page.minutes} min, {(page.inks.size - 1).with_noun("wash", "washes")}")
    for lot in page.lots.sorted_by(lot => (ink_order.place(lot.ink), lot.ink[..], lot.run[..])) {
      lines.push("  {lot.ink}: {lot.sheets.with_noun("sheet", "sheets")} of {lot.run}")
    }
  }

  if lines.is_empty() { ["nothing"] } else { lines }
}

// Work ends before its due date, so a job is ready on the day after its finishing.
fn Diary.late_lines(self) -> List<Text> {
  var late = List<(Text, Int)>()
  for booking in @bookings {
    last = booking.days.last() else continue
    ready = @press.calendar.workday(last + @press.finishing_days) + 1
    for job in booking.late_jobs(@press) { late.push((job, ready)) }
  }

  late.sorted().map(((job, ready)) => "Late: {job}, ready {workdays.describe(ready)}")
}
