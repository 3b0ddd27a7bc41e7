import ./lots { InkOrder }
import ./samples { date, note_text, press, run_of }

fn decide_on(today: Str, notes: [Text], printing: [Inks] = []) -> List<Decision> {
  planned = notes.map(note => run_of(note))
  var left_out = List<Text>()
  work = lots.planned_work(press(), InkOrder.new(), planned, edit left_out)
  decide(press(), planned, printing, diaries.book(press(), date(today), [], work), date(today))
}

// The sample is due on Friday 2027-03-19.
test "a run waits until its last day to start, and no longer" {
  expect decide_on("2027-03-16", [note_text()]) == [:wait]
  expect decide_on("2027-03-17", [note_text()]) == [:last_day]
  expect decide_on("2027-03-18", [note_text()]) == [:late]
  expect decide_on("2031-01-01", [note_text()]) == [:late]
  expect decide_on("2027-03-17", [note_text(due: "9999-12-31")]) == [:wait]
}

test "more inks and more sheets need an earlier start" {
  expect decide_on("2027-03-16", [note_text(inks: "black, red")]) == [:last_day]
  expect decide_on("2027-03-16", [note_text(quantity: 46_000)]) == [:wait]
  expect decide_on("2027-03-16", [note_text(quantity: 46_001)]) == [:last_day]
  expect decide_on("2027-03-12", [note_text(inks: "black, red", quantity: 46_001)]) == [:last_day]
}

test "a full sheet has nothing to wait for" {
  expect decide_on("2027-03-01", [note_text(size: "400 x 280 mm")]) == [:full]
}

test "a run goes with another that needs all of its inks" {
  notes = [
    note_text(paper: "kraft", inks: "red"),
    note_text(inks: "black, red", due: "2027-03-04"),
    note_text(inks: "blue, red"),
    note_text(inks: "blue"),
  ]

  expect decide_on("2027-03-01", notes) == [:shares_inks, :last_day, :wait, :wait]
}

test "a run goes with one that the printer has taken" {
  expect decide_on("2027-03-01", [note_text()], printing: [["black", "red"]]) == [:shares_inks]
  expect decide_on("2027-03-01", [note_text()], printing: [["red"]]) == [:wait]
  expect decide_on("2027-03-01", []) == []
}

test "a run that the diary starts today is proposed for that, and others with its inks go too" {
  // The first takes all of Tuesday and Wednesday, and its name is before the second's.
  notes = [
    note_text(quantity: 92_000, due: "2027-03-05"),
    note_text(size: each("85 x 55 mm", "400 x 280 mm"), inks: "red", due: "2027-03-05"),
    note_text(paper: "kraft", inks: "red"),
  ]

  expect decide_on("2027-03-01", notes) == [:wait, :busy, :shares_inks]
}

test "on a day off, a run waits if the diary starts it on the next working day, and it fits" {
  notes = ["black", "red"].map(ink => note_text(inks: ink, quantity: 46_000, due: "2027-03-10"))
  expect decide_on("2027-03-06", notes) == [:wait, :busy]
}

test "a run that's too long for the diary never waits, and others with its inks go too" {
  notes = [note_text(quantity: 11_500_001, due: "2030-03-01"), note_text(paper: "kraft")]
  expect decide_on("2027-03-01", notes) == [:unbooked, :shares_inks]
}

test "a run on hold isn't proposed for any reason, and only waits if it's booked on time" {
  hold = "hold: 2027-03-10"
  expect decide_on("2027-03-09", [note_text(size: "400 x 280 mm") + hold]) == [:on_hold]
  expect decide_on("2027-03-09", [note_text() + hold], printing: [["black"]]) == [:on_hold]
  expect decide_on("2027-03-09", [note_text(due: "2027-03-12") + hold]) == [:on_hold]

  due = each("2027-03-11", "2027-03-10", "2020-01-01")
  expect decide_on(each("2027-03-01", "2027-03-09"), [note_text(due: due) + hold]) == [:withheld]
  expect decide_on("2027-03-10", [note_text(due: due) + hold]) == [:late]
  expect decide_on("2027-03-01", [note_text() + "hold: 9999-12-31"]) == [:withheld]

  too_long = note_text(quantity: 11_500_001, due: "2030-03-01")
  expect decide_on("2027-03-01", [too_long + hold]) == [:withheld]
}

test "a run on hold hurries no other" {
  on_hold =
    note_text(size: "400 x 280 mm", due: each("2027-03-03", "2027-03-19")) + "hold: 2027-03-10"
  expect decide_on("2027-03-01", [on_hold, note_text(paper: "kraft")])[1] == :wait
}

test "a hold that ends on a day off lets its run start on the next working day" {
  note = note_text(due: "2027-03-10") + "hold: 2027-03-07"
  expect decide_on("2027-03-06", [note]) == [:on_hold]
  expect decide_on("2027-03-07", [note]) == [:wait]
  expect decide_on("2027-03-08", [note]) == [:last_day]
}

type Offset = Int where -3 <= it <= 12  // in days from Monday 2027-03-01
type Hundreds = Int where 1 <= it <= 30
type Ink = black | red

data Wish {
  ink: Ink,
  is_kraft: Bool,
  is_large: Bool,
  hundreds: Hundreds,
  due: Offset,
  hold: Offset?,
}

type Wishes = List<Wish> where it.size <= 12

fn date_of(day: Int) -> time.Date { date("2027-03-01").plus_days(day) else panic("that's near") }

fn Wish.note(self) -> Text {
  size = if @is_large { "200 x 140 mm" } else { "85 x 55 mm" }
  paper = if @is_kraft { "kraft" } else { "cotton" }
  note_text(size, paper, @ink.name, @hundreds * 100, "{date_of(@due + 5)}")
    + if @hold is some(day) { "hold: {date_of(day)}" } else { "" }
}

// What becomes of a job: who it shares with, its run's decision, and the days that it's printed on.
data Fate { jobs: List<Text>, decision: Decision, days: List<time.Date> }

// The press is slow, so that a few jobs crowd it.
fn slow_press() -> Press { Press { ..press(), sheets_per_day: 200 } }

fn fates(wishes: [Wish], today: time.Date) -> List<Fate> {
  slow = slow_press()
  open = List.filled_by(wishes.size, at => samples.order("{at}", wishes[at].note()))
  var left_out = List<Text>()
  booked = book(slow, today, InkOrder.new(), [], plans.plan(slow, today, open).runs, edit left_out)
  decisions = decide(slow, booked.runs, [], booked.diary, today)
  open.map(job => {
    expect booked.runs.count(run => run.jobs.has(job)) == 1
    at = booked.runs.find_where(run => run.jobs.has(job)) else panic("it's in one")
    booking = booked.diary.booking_of(booked.runs[at].jobs) else panic("it has few lots")
    Fate {
      jobs: booking.work.jobs.map(other => other.name),
      decision: decisions[at],
      days: booking.days.map(day => date(workdays.describe(slow.calendar.workday(day)))),
    }
  })
}

test "no job is proposed or booked while it's on hold, or is kept late by another's hold" (
  wishes: Wishes,
  day: Offset,
) {
  today = date_of(day)
  for at, fate in fates(wishes, today) {
    wish = wishes[at]
    if wish.hold is some(hold) and day < hold {
      expect not fate.decision.is_proposed and fate.days.all(booked => booked >= date_of(hold))
      if fate.decision is :withheld { expect fate.jobs == ["{at}"] }
    } else {
      expect fate.decision is not :withheld
    }

    if not fate.decision.is_proposed {
      last = fate.days.last() else panic("it has a lot")
      ready = slow_press().calendar.workday(slow_press().calendar.number_of(last.day_number()) + 1)
      expect (ready >= date_of(wish.due + 5).day_number()) == (fate.decision is :withheld)
    }
  }
}

test "once its day has come, a hold never changes what's proposed or booked" (
  wishes: Wishes,
  day: Offset,
) {
  lifted = wishes.map(wish => if wish.hold is some(hold) and hold <= day {
    Wish { ..wish, hold: none }
  } else {
    wish
  })

  expect fates(wishes, date_of(day)) == fates(lifted, date_of(day))
}

test "an ended hold doesn't change the turns of runs whose names differ only in their digests" {
  wish = Wish { ink: :black, is_kraft: false, is_large: true, hundreds: 8, due: 3, hold: none }
  var wishes = List.filled(5, wish)
  before = fates(wishes, date_of(0))
  expect Set.of(before.map(fate => "{fate.days}")).size == 5

  wishes[each(0..5)].hold = each(-3, -2, -1, 0)
  expect fates(wishes, date_of(0)) == before
}
