import ./samples { date, note_text, order }
import ./workdays { Calendar }

type Ink = black | red | yellow
type Sheets = Int where 1 <= it <= 25
type Offset = Int where -2 <= it <= 20  // in days from Monday 2027-03-01
type Finishing = Int where 0 <= it <= 2
type Inks = List<Ink> where it.size <= 3

data Job { due: Offset, hold: Offset? }
type Jobs = List<Job> where 1 <= it.size <= 2

data Wish { letter: Ink, inks: Inks, sheets: Sheets, jobs: Jobs, is_printing: Bool }
type Wishes = List<Wish> where it.size <= 10

// The diary's rules in NOTES.md, a day at a time and with none of the program's code.
data Studio {
  today: Offset,
  closed: List<Offset>,
  listed: Inks,
  sheets_per_day: Sheets,
  finishing: Finishing,
  setup: presses.Minutes,
  wash: presses.Minutes,
}

data Entry { day: Int, run: Text, ink: Ink, sheets: Int }

fn date_of(day: Int) -> time.Date { date("2027-03-01").plus_days(day) else panic("that's near") }

// The letter keeps the order of the names apart from that of the list.
fn Wish.name(self, at: Int) -> Text { "{@letter.name} {at}" }

fn Wish.is_on_hold(self, day: Int) -> Bool {
  not @is_printing and @jobs.any(job => job.hold is some(hold) and day < hold)
}

// The first day from today on that the run isn't on hold.
fn Studio.free_day(self, wish: Wish) -> Int {
  var day: Int = @today
  while wish.is_on_hold(day) { day += 1 }
  day
}

fn Studio.is_open(self, day: Int) -> Bool {
  day.floor_mod(7) < 5 and not @closed.any(closed => closed == day)
}

fn Studio.ink_order(self) -> List<Ink> { Set.of(@listed + [:black, :red, :yellow]).keys() }

fn washes(entries: [Entry]) -> Int { Set.of(entries.map(entry => entry.ink)).size - 1 }

fn Studio.minutes(self, entries: [Entry]) -> Int {
  entries.sum(entry => (480 * entry.sheets).ceil_div(@sheets_per_day))
    + (entries.size - 1) * @setup
    + washes(entries) * @wash
}

fn Studio.fits(self, booked: [Entry], lot: Entry) -> Bool {
  @is_open(lot.day) and @minutes(booked.filter(entry => entry.day == lot.day) + [lot]) <= 480
}

fn Studio.ready(self, last_lot: Int) -> Int {
  var day = last_lot
  for _ in 0..@finishing {
    day += 1
    while not @is_open(day) { day += 1 }
  }

  day + 1
}

fn Studio.lots(self, run: Str, wish: Wish) -> List<Entry> {
  var sizes = List.filled(wish.sheets / @sheets_per_day, Int(@sheets_per_day))
  if wish.sheets % @sheets_per_day > 0 { sizes.push(wish.sheets % @sheets_per_day) }
  @ink_order()
    .filter(ink => wish.inks.has(ink))
    .flat_map(ink => { sizes.map(sheets => Entry { day: 0, run, ink, sheets }) })
}

fn Studio.book_forward(self, edit booked: List<Entry>, run: Str, wish: Wish) {
  var day: Int = @today
  for lot in @lots(run, wish) {
    while wish.is_on_hold(day) or not @fits(booked, Entry { ..lot, day }) { day += 1 }
    booked.push(Entry { ..lot, day })
    day += 1
  }
}

fn Studio.book_backward(self, edit booked: List<Entry>, run: Str, wish: Wish) -> Bool {
  var day = 30, tried = copy booked
  for lot in @lots(run, wish).reversed() {
    while wish.jobs.any(job => @ready(day) > job.due) or not @fits(tried, Entry { ..lot, day }) {
      day -= 1
    }

    if day < @today or wish.is_on_hold(day) { return false }
    tried.push(Entry { ..lot, day })
    day -= 1
  }

  booked = tried
  true
}

fn Studio.diary(self, wishes: [Wish]) -> List<Text> {
  runs =
    List.filled_by(wishes.size, at => (wishes[at].name(at), wishes[at])).sorted_by(run => run.0[..])
  var booked = List<Entry>(), on_time = Set<Text>()
  for (run, wish) in runs {
    if wish.is_printing { @book_forward(edit booked, run, wish) }
  }

  for day in reverse @today..=20 {
    for (run, wish) in runs {
      if wish.is_printing or @free_day(wish) != day { continue }
      if @book_backward(edit booked, run, wish) { on_time.add(run) }
    }
  }

  for (run, wish) in runs {
    if not wish.is_printing and not on_time.has(run) { @book_forward(edit booked, run, wish) }
  }

  if booked.is_empty() { return ["nothing"] }

  var lines = List<Text>()
  for (run, wish) in runs {
    ready =
      @ready(booked.filter(entry => entry.run == run).map(entry => entry.day).max() else continue)
    for at, job in wish.jobs {
      if job.due < ready { lines.push("Late: {run}.{at}, ready {date_of(ready)}") }
    }
  }

  for day in Set.of(booked.map(entry => entry.day)).keys().sorted() {
    entries = booked.filter(entry => entry.day == day).sorted_by(entry => entry.run[..])
    count = washes(entries)
    lines.push(
      "{date_of(day)}: {@minutes(entries)} min, {count} wash{if count == 1 { "" } else { "es" }}"
    )
    for ink in @ink_order() {
      for entry in entries.filter(entry => entry.ink == ink) {
        lines.push(
          "  {ink.name}: {entry.sheets} sheet{if entry.sheets == 1 { "" } else { "s" }} of {entry.run}"
        )
      }
    }
  }

  lines
}

fn Studio.press(self) -> Press {
  Press {
    sheet: samples.sra3(),
    sheets_per_day: @sheets_per_day,
    finishing_days: @finishing,
    setup_minutes: @setup,
    wash_minutes: @wash,
    calendar: Calendar.new(Set.of(@closed.map(day => Int(date_of(day).day_number())))),
  }
}

fn Studio.listed_order(self) -> InkOrder { InkOrder.new(@listed.map(ink => Text(ink.name))) }

// Has the program book the wishes that `is_given` picks.
fn book_wishes(studio: Studio, wishes: [Wish], is_given: fn(Wish) -> Bool) -> Diary {
  press = studio.press()
  ink_order = studio.listed_order()
  var printing = List<Work>(), planned = List<Work>()
  for at, wish in wishes {
    if not is_given(wish) { continue }
    run = wish.name(at)
    inks = Set.of(wish.inks.map(ink => Text(ink.name))).keys()
    jobs = List.filled_by(wish.jobs.size, job => {
      hold = if wish.jobs[job].hold is some(day) { "hold: {date_of(day)}" } else { "" }
      order("{run}.{job}", note_text(due: "{date_of(wish.jobs[job].due)}") + hold)
    })

    split = lots.split(press, ink_order, run, inks, wish.sheets) else panic("75 lots at most")
    work = Work { run, jobs: jobs.reversed(), lots: split }
    if wish.is_printing { printing.push(work) } else { planned.push(work) }
  }

  book(press, date_of(studio.today), printing, planned)
}

fn check_against_model(studio: Studio, wishes: [Wish]) {
  expect book_wishes(studio, wishes, _ => true).lines(studio.listed_order()) == studio.diary(wishes)
}

test "the diary agrees with booking by hand" (studio: Studio, wishes: Wishes) {
  check_against_model(studio, wishes)
}

// Drawn freely, settings seldom let several lots share a day, or fill one to the minute.
test "the diary agrees with booking by hand when days are shared" (
  studio: Studio,
  wishes: Wishes,
  setup: Finishing,
  wash: Finishing,
) {
  busy = Studio { ..studio, today: 0, sheets_per_day: 24, setup: setup * 20, wash: wash * 40 }
  check_against_model(busy, wishes)
}

fn is_late(diary: Diary, run: Str) -> Bool {
  diary.bookings.any(
    booking => booking.work.run == run and not booking.late_jobs(diary.press).is_empty()
  )
}

// Drawn freely, runs seldom compete for the days after a hold. These take a third of a day or more,
// all in one week, and a hold on its Monday has ended.
type Weekday = Int where 0 <= it <= 4
type Thirds = Int where 1 <= it <= 4

data Rival { letter: Ink, thirds: Thirds, last_day: Weekday, hold: Weekday? }

fn Rival.wish(self) -> Wish {
  job = Job { due: @last_day + 1, hold: @hold.map(day => Offset(day)) }
  Wish { letter: @letter, inks: [@letter], sheets: @thirds * 6, jobs: [job], is_printing: false }
}

fn crowded_week() -> Studio {
  Studio { today: 0, closed: [], listed: [], sheets_per_day: 18, finishing: 0, setup: 0, wash: 30 }
}

test "the diary agrees with booking by hand when runs on hold compete for days" (
  rivals: [Rival; 6],
) {
  check_against_model(crowded_week(), rivals.map(rival => rival.wish()))
}

test "a run on hold is never made late by planned runs that could start sooner" (
  rivals: [Rival; 6],
) {
  studio = crowded_week()
  wishes = rivals.map(rival => rival.wish())
  with_all = book_wishes(studio, wishes, _ => true)
  for at, wish in wishes {
    without = book_wishes(studio, wishes, other => studio.free_day(other) >= studio.free_day(wish))
    expect is_late(with_all, wish.name(at)) == is_late(without, wish.name(at))
  }
}

test "a day may be filled to the minute, and a job may be ready on a Saturday" {
  studio = Studio {
    today: 3,
    closed: [],
    listed: [],
    sheets_per_day: 24,
    finishing: 1,
    setup: 30,
    wash: 30,
  }

  works = [("a", "red", 1), ("b", "black", 20), ("c", "black", 1)].map(((run, ink, sheets)) => {
    jobs: List<Order> = [order(run, note_text(due: "2027-03-05"))]
    Work { run, jobs, lots: [Lot { run, ink, sheets }] }
  })

  expect book(studio.press(), date("2027-03-04"), [], works).lines(InkOrder.new()) == [
    "Late: a, ready 2027-03-06",
    "Late: b, ready 2027-03-06",
    "Late: c, ready 2027-03-09",
    "2027-03-04: 480 min, 1 wash",
    "  black: 20 sheets of b",
    "  red: 1 sheet of a",
    "2027-03-05: 20 min, 0 washes",
    "  black: 1 sheet of c",
  ]
}
