// The record of every job that the printer has taken. It outlives a run's folder, so that clearing
// out printing/ doesn't put a printed job back in the plan.
import json { Json }
import ./orders { Order, Reading }
import ./refusals

// `order` is what the run has, which may no longer be what the order's folder has.
pub data FrozenJob { run: Text, order: Order }

// The key is the job's name, so a job has only one run.
pub type Record { pub readonly jobs: Map<Text, FrozenJob> = Map() }
  // Once a job is frozen, its run and its order never change.
  claim every method {
    every name, job in old @jobs { @jobs.get(name) == job }
  }

pub Record is Json { is_saved = true }

// A restart finds the record that was saved.
claim every record: Record {
  json.decode_saved<Record>(json.encode(record)).jobs == record.jobs
}

pub fn Record.new() -> Record { Record {} }

// Returns true if any of the jobs wasn't frozen yet. One that was stays with its first run.
pub fn Record.freeze(edit self, run: Str, jobs: [Order]) -> Bool {
  claim every job in jobs { @jobs.has(job.name) }
  claim if not result { @jobs == old @jobs }
  claim result == any job in jobs { not (old @jobs).has(job.name) }

  // Only the jobs that were given are added, each under its own name, with this run and its order.
  claim every name, job in @jobs {
    (old @jobs).has(name) or (job.run == run and job.order.name == name and jobs.has(job.order))
  }

  var is_changed = false
  for order in jobs {
    if @jobs.has(order.name) { continue }
    @jobs[order.name] = FrozenJob { run, order }
    is_changed = true
  }

  is_changed
}

pub fn Record.run_of(self, job: Str) -> Str? { @jobs.get(job)?.run }

// What to do about an order: plan it, leave it since it's frozen as it stands, or warn.
pub type Verdict = open | settled | warn(Text)

// The order's job isn't frozen, under this name or any other.
pub spec fn is_new(record: Record, order: Order) -> Bool {
  not record.jobs.has(order.name) and every _, job in record.jobs {
    job.order.artwork != order.artwork or job.order.note.without_hold() != order.note.without_hold()
  }
}

pub spec fn is_open(record: Record, order: Order) -> Bool {
  is_new(record, order) and refusals.flaw_in(order) is none
}

pub spec fn is_frozen_as_it_stands(record: Record, order: Order) -> Bool {
  record.jobs.get(order.name) is some(job) and job.order == order
}

pub fn Record.judge(self, reading: Reading) -> Verdict {
  // A frozen job is never planned again, and every other order that can be used is.
  claim (result is :open) == (reading is :complete(order) and is_open(self, order))

  // An order that isn't planned gets a warning, unless it's exactly what was frozen.
  claim (result is :settled)
    == (reading is :complete(order) and is_frozen_as_it_stands(self, order))
  claim if result is :warn(warning) { orders.is_about(warning, reading) }

  if @jobs.get(reading.name()) is some(job) { return judge_frozen(job, reading) }
  match reading {
    :unusable(name, reason) => :warn(refusals.warning(name, reason))
    :complete(order) => @judge_new(order)
  }
}

fn judge_frozen(job: FrozenJob, reading: Reading) -> Verdict {
  what = match reading {
    :complete(order) if order == job.order => return :settled
    :complete(order) => orders.changes(job.order, order).join("; ")
    :unusable(_, reason) => reason
  }

  :warn(
    "Order \"{reading.name()}\" was edited after run \"{job.run}\" was frozen: {what}. "
      + "The run hasn't changed. To print the new version as well, rename the order's folder."
  )
}

// Renaming or copying the folder of a frozen job mustn't get it printed again by accident, even
// if its hold is lifted as well.
fn Record.judge_new(self, order: Order) -> Verdict {
  for name, job in @jobs {
    // Many orders may have the same artwork, so due dates are compared before notes are copied.
    if job.order.note.due == order.note.due
        and job.order.artwork == order.artwork
        and job.order.note.without_hold() == order.note.without_hold() {
      return :warn(
        "Order \"{order.name}\" isn't planned: it's the same as \"{name}\", which is frozen in run "
          + "\"{job.run}\". To print it again, add a line such as \"reprint\" to its note."
      )
    }
  }

  // Flaws come last, to spare frozen jobs and their copies, as refusals.stet explains.
  flaw = refusals.flaw_in(order) else return :open
  :warn(refusals.warning(order.name, flaw.describe()))
}
