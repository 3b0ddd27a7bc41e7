// Gathers jobs into runs. The plan depends only on the press, the orders and which of them are on
// hold, so it's made afresh whenever they change.
import time
import ./layouts { fits_on }
import ./notes { Quantity }
import ./orders { Order }
import ./presses { Press, days_needed }
import ./runs { Run }

// Setting up one more layout is taken to cost as much as printing this many sheets.
const setup_sheets = 100

pub data Plan { runs: List<Run> = [], too_large: List<Order> = [] }

pub spec fn times_in_runs(planned: [Run], order: Order) -> Int {
  planned.sum(run => run.jobs.count(job => job == order))
}

pub spec fn times_named(planned: [Run], name: Str) -> Int {
  planned.sum(run => run.jobs.count(job => job.name == name))
}

// The run is for the press's sheet, and takes no more days than any of its jobs would alone.
pub spec fn suits(press: Press, run: Run) -> Bool {
  opaque
  run.layout.sheet == press.sheet and every job in run.jobs {
    runs.alone(press.sheet, job) is some(own) and days_needed(press, run) <= days_needed(press, own)
  }
}

// Says whether a hold in either run would keep the two from starting in time together.
fn hold_ends_too_late(press: Press, today: time.Date, a: Run, b: Run) -> Bool {
  [orders.on_hold_until(a.jobs, today), orders.on_hold_until(b.jobs, today)].any(hold => {
    hold is some(day)
      and day.day_number() > min(press.last_day_to_start(a), press.last_day_to_start(b))
  })
}

// Returns one run for the jobs of both, if that's cheaper than two and delays neither.
fn share(press: Press, today: time.Date, a: Run, b: Run) -> Run? {
  claim if result is some(run) { is_permutation(run.jobs, a.jobs + b.jobs) }
  claim if result is some(run) { run.layout.sheet == press.sheet }

  // Sharing never makes a job take more days, so it can't make one late.
  claim if result is some(run) {
    press.days_per_ink(run) <= min(press.days_per_ink(a), press.days_per_ink(b))
  }

  claim if result is some(run) and suits(press, a) and suits(press, b) { suits(press, run) }

  if a.paper() != b.paper() or a.inks() != b.inks() { return none }
  if hold_ends_too_late(press, today, a, b) { return none }
  in_time = min(press.days_per_ink(a), press.days_per_ink(b)) * press.sheets_per_day
  worth_it = a.sheets + b.sheets + setup_sheets
  max_sheets = try Quantity.of(min(in_time, worth_it))
  shared = try runs.fit(press.sheet, a.jobs + b.jobs, max_sheets)
  prove press.days_per_ink(shared) <= min(press.days_per_ink(a), press.days_per_ink(b))
  prove shared.jobs[0].note.inks == a.jobs[0].note.inks
  prove days_needed(press, shared) <= days_needed(press, a)
  prove days_needed(press, shared) <= days_needed(press, b)
  shared
}

// Either all of the run's jobs are blocked or none is.
spec fn is_unmixed(run: Run, blocked: Set<Text>) -> Bool {
  every job in run.jobs { blocked.has(job.name) == blocked.has(run.jobs[0].name) }
}

// Adds a job's own run to the first run that it can share, or else to the end.
fn add(
  press: Press,
  today: time.Date,
  blocked: Set<Text>,
  edit planned: List<Run>,
  take single: Run,
) {
  proved require suits(press, single) and every run in planned { suits(press, run) }
  proved require is_unmixed(single, blocked) and every run in planned { is_unmixed(run, blocked) }
  claim every order: Order {
    times_in_runs(planned, order)
      == times_in_runs(old planned, order) + (old single).jobs.count(job => job == order)
  }

  claim every name: Text {
    times_named(planned, name)
      == times_named(old planned, name) + (old single).jobs.count(job => job.name == name)
  }

  claim every run in planned { suits(press, run) }
  claim every run in planned { is_unmixed(run, blocked) }

  is_blocked = blocked.has(single.jobs[0].name)
  for at in 0..planned.size {
    invariant every run in planned { suits(press, run) }

    if blocked.has(planned[at].jobs[0].name) != is_blocked { continue }
    if share(press, today, planned[at], single) is some(run) {
      planned[at] = run
      return
    }
  }

  planned.push(single)
}

// The jobs that are due first are placed first, so that they share with each other. `blocked` names
// the jobs that can't be given a new run for now.
pub fn plan(press: Press, today: time.Date, open: [Order], blocked: Set<Text> = Set()) -> Plan {
  // No order is lost, and none is in two runs.
  claim every order: Order {
    times_in_runs(result.runs, order) + result.too_large.count(other => other == order)
      == open.count(other => other == order)
  }

  claim every name: Text {
    times_named(result.runs, name) <= open.count(order => order.name == name)
  }

  // An order is only set aside if it can't be printed on this sheet at all.
  claim every order in result.too_large { not fits_on(press.sheet, order.note.size) }

  claim every run in result.runs {
    every job in run.jobs { open.has(job) and fits_on(press.sheet, job.note.size) }
  }

  claim every run in result.runs { suits(press, run) }

  // A blocked job only shares with others that are, so it keeps no more jobs off the shelves.
  claim every run in result.runs { is_unmixed(run, blocked) }

  var made = Plan {}
  by_due = open.sorted_by(order => (order.note.due, order.name[..]))
  for at, next in by_due {
    invariant every order: Order {
      times_in_runs(made.runs, order) + made.too_large.count(other => other == order)
        == by_due[..at].count(other => other == order)
    }

    invariant every name: Text {
      times_named(made.runs, name) <= by_due[..at].count(order => order.name == name)
    }

    if runs.alone(press.sheet, next) is some(single) {
      add(press, today, blocked, edit made.runs, single)
    } else {
      made.too_large.push(next)
    }
  }

  made
}

// Gives each job on hold a run of its own, and plans the run's other jobs together.
fn parts_of(press: Press, today: time.Date, shared: Run) -> List<Run> {
  proved require suits(press, shared)
  claim every order: Order {
    times_in_runs(result, order) == shared.jobs.count(job => job == order)
  }

  claim every name: Text {
    times_named(result, name) <= shared.jobs.count(job => job.name == name)
  }

  claim every run in result {
    suits(press, run) and every job in run.jobs { shared.jobs.has(job) }
  }

  var parts = List<Run>(), others = List<Order>()
  for at, job in shared.jobs {
    invariant every order: Order {
      times_in_runs(parts, order) + others.count(other => other == order)
        == shared.jobs[..at].count(other => other == order)
    }

    invariant every name: Text {
      times_named(parts, name) + others.count(other => other.name == name)
        == shared.jobs[..at].count(other => other.name == name)
    }

    invariant every other in others { shared.jobs.has(other) }
    invariant every run in parts { suits(press, run) }
    invariant every run in parts {
      every other in run.jobs { shared.jobs.has(other) }
    }

    if orders.on_hold_until([job], today) is none {
      others.push(job)
    } else {
      single = runs.alone(press.sheet, job) else panic("it fitted beside the others")
      parts.push(single)
    }
  }

  parts + plan(press, today, others).runs
}

// Each job is still in one run, and shares with none that it didn't before.
pub spec fn has_same_jobs(press: Press, now: [Run], was: [Run]) -> Bool {
  (every order: Order { times_in_runs(now, order) == times_in_runs(was, order) })
    and (every name: Text { times_named(now, name) <= times_named(was, name) })
    and every run in now {
      suits(press, run) and any whole in was {
        every job in run.jobs { whole.jobs.has(job) }
      }
    }
}

// Replaces each chosen run with its parts. The result has the most urgent first.
pub fn take_apart(press: Press, today: time.Date, planned: [Run], is_chosen: [Bool]) -> List<Run> {
  proved require is_chosen.size == planned.size and every run in planned { suits(press, run) }
  claim has_same_jobs(press, result, planned)

  var made = List<Run>()
  for at, whole in planned {
    invariant every order: Order {
      times_in_runs(made, order) == times_in_runs(planned[..at], order)
    }

    invariant every name: Text { times_named(made, name) <= times_named(planned[..at], name) }
    invariant every run in made { suits(press, run) }
    invariant every run in made {
      any earlier in planned {
        every job in run.jobs { earlier.jobs.has(job) }
      }
    }

    if is_chosen[at] { made.append(parts_of(press, today, whole)) } else { made.push(whole) }
  }

  made.sorted_by(run => press.last_day_to_start(run))
}
