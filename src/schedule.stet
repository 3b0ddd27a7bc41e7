// Decides whether a run is proposed now, or waits for more jobs to share it.
import time
import ./diaries { Diary }
import ./lots { InkOrder, Work }
import ./notes { Inks }
import ./orders { is_on_hold }
import ./paperwork
import ./plans { has_same_jobs, suits }
import ./presses { Press }
import ./runs { Run }
import ./workdays { workdays_before }

// A run on hold that isn't booked on time may neither be proposed nor wait, so it's `withheld`.
pub table Decision | is_proposed: Bool | reason: Str {
  late             | true              | "its last day to start has passed"
  last_day         | true              | "today is its last day to start"
  busy             | true              | "the press is busy later, so see DIARY.txt"
  unbooked         | true              | "it has too many lots for the diary"
  full             | true              | "its sheet is full"
  shares_inks      | true              | "its inks will be on the press anyway"
  wait             | false             | "there is room and time for more jobs"
  on_hold          | false             | "on hold"
  withheld         | false             | "on hold"
}

// Says that each of the run's jobs would be done before it's due, if the run started tomorrow.
pub spec fn can_wait(press: Press, run: Run, today: time.Date) -> Bool {
  days_per_ink = run.sheets.ceil_div(press.sheets_per_day)
  every job in run.jobs {
    workdays_before(press.calendar, job.note.due.day_number())
        - workdays_before(press.calendar, today.day_number() + 1)
      >= job.note.inks.size * days_per_ink + press.finishing_days
  }
}

// Says that the diary starts the run after today, and leaves each job its finishing days.
pub spec fn is_booked_in_time(press: Press, run: Run, diary: Diary, today: time.Date) -> Bool {
  any booking in diary.bookings {
    booking.work.jobs == run.jobs and not booking.days.is_empty() and every day in booking.days {
      day >= workdays_before(press.calendar, today.day_number() + 1) and every job in run.jobs {
        workdays_before(press.calendar, job.note.due.day_number()) - (day + 1)
          >= press.finishing_days
      }
    }
  }
}

pub spec fn has_job_on_hold(run: Run, today: time.Date) -> Bool {
  any job in run.jobs { is_on_hold(job, today) }
}

fn decide_without_holds(press: Press, run: Run, diary: Diary, today: time.Date) -> Decision {
  claim result.is_proposed or result is :wait
  claim (result is :late | :last_day) == not can_wait(press, run, today)
  claim result.is_proposed or is_booked_in_time(press, run, diary, today)

  last_day = press.last_day_to_start(run)
  proof workdays.numbers_are_in_order(press.calendar, last_day, today.day_number() + 1)
  if last_day < today.day_number() { return :late }
  if last_day == today.day_number() { return :last_day }
  booking = diary.booking_of(run.jobs) else return :unbooked

  // A run that's booked in the last round is always late, or it would have fitted in the second.
  if not booking.starts_after(press, today) or not booking.late_jobs(press).is_empty() {
    return :busy
  }

  if run.is_full() { :full } else { :wait }
}

fn decide_alone(press: Press, run: Run, diary: Diary, today: time.Date) -> Decision {
  claim (result is :on_hold | :withheld) == has_job_on_hold(run, today)
  claim result.is_proposed
    or result is :withheld
    or (can_wait(press, run, today) and is_booked_in_time(press, run, diary, today))

  decision = decide_without_holds(press, run, diary, today)
  if orders.on_hold_until(run.jobs, today) is none { return decision }
  if decision is :full | :wait { :on_hold } else { :withheld }
}

// `runs` has the most urgent first.
pub data Booked { runs: List<Run>, diary: Diary }

// Books the planned runs. A withheld run would keep back all of its jobs, so one that's shared is
// taken apart. Its parts may crowd out another, but none of them is taken apart again.
pub fn book(
  press: Press,
  today: time.Date,
  ink_order: InkOrder,
  printing: [Work],
  planned: [Run],
  edit warnings: List<Text>,
) -> Booked {
  proved require every run in planned { suits(press, run) }
  claim has_same_jobs(press, result.runs, planned)
  claim (old warnings).is_prefix_of(warnings)

  // A withheld run has just one job. That job may still have lost its days to another on hold.
  claim every run in result.runs {
    run.jobs.size == 1 or decide_alone(press, run, result.diary, today) is not :withheld
  }

  var runs = copy planned
  loop {
    invariant has_same_jobs(press, runs, planned)

    var left_out = List<Text>()
    diary =
      diaries.book(press, today, printing, lots.planned_work(press, ink_order, runs, edit left_out))
    is_crowded = runs.map(run => keeps_others_back(press, run, diary, today))
    if not is_crowded.has(true) {
      warnings.append(left_out)
      return Booked { runs, diary }
    }

    runs = plans.take_apart(press, today, runs, is_crowded)
  }
}

fn keeps_others_back(press: Press, run: Run, diary: Diary, today: time.Date) -> Bool {
  run.jobs.size > 1
    and orders.on_hold_until(run.jobs, today) is not none
    and decide_alone(press, run, diary, today) is :withheld
}

// Returns a decision for each run. `printing` has the unfinished inks of each run in printing/.
// A run stops waiting if another needs all of its inks, since printing them together saves a wash.
pub fn decide(
  press: Press,
  runs: [Run],
  printing: [Inks],
  diary: Diary,
  today: time.Date,
) -> List<Decision> {
  claim result.size == runs.size

  // A job isn't proposed while it's on hold, and no hold keeps a run back once its day has come.
  claim every at, run in runs { not (result[at].is_proposed and has_job_on_hold(run, today)) }
  claim every at, run in runs {
    (result[at] is :on_hold | :withheld) == has_job_on_hold(run, today)
  }

  claim every at, run in runs {
    (result[at] is :withheld) == (decide_alone(press, run, diary, today) is :withheld)
  }

  // No job waits beyond its last day to start.
  claim every at, run in runs {
    result[at].is_proposed or result[at] is :withheld or can_wait(press, run, today)
  }

  // A run only waits if the diary starts it after today and finishes it on time.
  claim every at, run in runs {
    result[at].is_proposed or result[at] is :withheld or is_booked_in_time(press, run, diary, today)
  }

  alone = runs.map(run => decide_alone(press, run, diary, today))
  var wanted = Set.of(printing)
  for at, run in runs {
    if alone[at].is_proposed { wanted.add(run.inks()) }
  }

  List.filled_by(runs.size, at => {
    is_inked = wanted.any(inks => runs[at].inks().all(ink => inks.has(ink)))
    if alone[at] is :wait and is_inked { :shares_inks } else { alone[at] }
  })
}

// Warns of each run that would be on time if it had the press to itself, and won't be.
pub fn warnings(press: Press, runs: [Run], diary: Diary, today: time.Date) -> List<Text> {
  var found = List<Text>()
  for run in runs {
    start = orders.first_free_day(run.jobs, today)
    if press.last_day_to_start(run) < start.day_number() { continue }
    booking = diary.booking_of(run.jobs) else continue
    late = booking.late_jobs(press).sorted().map(job => "\"{job}\"")
    if late.is_empty() { continue }
    found.push(
      "The press is too busy for run \"{paperwork.name(press, run)}\", so {late.join(", ")} will be late. See DIARY.txt."
    )
  }

  found
}
