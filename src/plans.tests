import ./samples { date, note_text, order, press }
import ./workdays

fn today() -> time.Date { date("2027-03-01") }

// Plans jobs that are named a, b, c and so on, and returns the names in each run.
fn grouping(notes: [Text]) -> Text {
  open = List.filled_by(notes.size, at => order("abcdefgh"[at..at + 1], notes[at]))
  plan(press(), today(), open).runs
    .map(run => run.jobs.map(job => job.name).sorted().join(""))
    .join(" ")
}

test "jobs share a run only if they have the same paper and inks" {
  expect grouping([]) == ""
  expect grouping([
    note_text(),
    note_text(paper: "kraft"),
    note_text(inks: "red, black"),
    note_text(size: "148 x 105 mm", paper: "Cotton", quantity: 100),
    note_text(inks: "Black, Red"),
  ]) == "ad b ce"
}

test "when a sheet overflows, the job that's due last starts another" {
  notes = ["19", "12", "15"].map(day => note_text(size: "210 x 297 mm", due: "2027-03-{day}"))
  expect grouping(notes) == "bc a"
}

test "jobs don't share if it would waste more paper than a second setup" {
  // Beside the poster there's room for only a few cards.
  poster = note_text(size: "360 x 300 mm", quantity: 20)
  expect grouping([poster, note_text(quantity: 300)]) == "ab"
  expect grouping([poster, note_text(quantity: 3_000)]) == "a b"
}

test "a short job doesn't share with one that takes more days" {
  expect grouping([note_text(), note_text(quantity: 40_000)]) == "ab"
  expect grouping([note_text(), note_text(quantity: 50_000)]) == "a b"
}

fn on_hold(until: Str, due: Str = "2027-03-19") -> Text { note_text(due: due) + "hold: {until}" }

test "a job on hold only shares if its hold ends by the last day to start" {
  expect grouping([on_hold("2027-03-17"), note_text()]) == "ab"
  expect grouping([on_hold("2027-03-18"), note_text()]) == "a b"
  expect grouping([note_text(), on_hold("2027-03-18", due: "2027-04-30")]) == "a b"

  // A job that's due on Tuesday the 16th has to start on Friday, and the hold ends on Saturday.
  expect grouping([on_hold("2027-03-13"), note_text(due: "2027-03-16")]) == "b a"
  expect grouping([on_hold("2027-03-13"), note_text(due: "2027-03-17")]) == "ab"
}

test "jobs on hold still share with each other when an urgent job can't wait for them" {
  urgent = note_text(due: "2027-03-03")
  expect grouping([on_hold("2027-03-10"), urgent, on_hold("2027-03-08"), note_text()]) == "bd ac"
  expect grouping([on_hold("2027-03-02", due: "2027-03-05"), on_hold("2027-03-10")]) == "a b"
}

test "a hold that has ended keeps no jobs apart, even if they're late" {
  expect grouping([on_hold("2027-03-01"), note_text(due: "2027-02-10")]) == "ab"
}

test "a job may start later if its shared layout happens to take a day less" {
  // Alone there are 9 cards on a sheet, and beside the strip there are 10.
  cards = order("cards", note_text(size: "111 x 82 mm", quantity: 18_001))
  strip = order("strip", note_text(size: "30 x 316 mm", quantity: 1))
  outcomes = [plan(press(), today(), [cards]), plan(press(), today(), [cards, strip])].flat_map(
    made => {
      made.runs.map(run => "{run.sheets} by {workdays.describe(press().last_day_to_start(run))}")
    }
  )

  expect outcomes == ["2001 by 2027-03-16", "1801 by 2027-03-17"]
}

test "a piece that's too large is set aside" {
  poster = order("poster", note_text(size: "500 x 700 mm"))
  made = plan(press(), today(), [poster, order("cards")])
  expect made.too_large == [poster] and made.runs.size == 1
}

type Millimeters = Int where 30 <= it <= 330
type Copies = Int where 1 <= it <= 20_000
type Day = Int where 10 <= it <= 12
data Wish { width: Millimeters, height: Millimeters, is_red: Bool, copies: Copies, day: Day }
type Wishes = List<Wish> where it.size <= 12

test "each job is planned once, starts no later than it has to, and order doesn't matter" (
  wishes: Wishes,
) {
  open = List.filled_by(wishes.size, at => {
    Wish { width, height, is_red, copies, day } = wishes[at]
    inks = if is_red { "red" } else { "black" }
    note = note_text("{width} x {height} mm", inks: inks, quantity: copies, due: "2027-03-{day}")
    order("job {at}", note)
  })

  made = plan(press(), today(), open)
  expect made.runs == plan(press(), today(), open.reversed()).runs
  for job in open {
    with_job = made.runs.filter(run => run.jobs.has(job))
    single = runs.alone(press().sheet, job)
    expect with_job.size == if single is none { 0 } else { 1 }
    if single is some(own) {
      days = press().days_for(with_job[0])
      expect days <= press().days_for(own)
      expect press().last_day_to_start(with_job[0])
        <= press().calendar.last_start(job.note.due.day_number(), days)
    }
  }
}
