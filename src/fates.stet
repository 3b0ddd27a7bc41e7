// Decides what becomes of each thing in waiting/ and proposed/, without changing any.
//
// A run that has to stay where the plan doesn't want it is a *blocker*. Its jobs are *blocked*:
// they get no other run until it has gone, so that no job is on the shelves twice.
import io
import ./digests { Digests }
import ./findings { Found, Offered, Survey }
import ./frozen { Record }
import ./orders { Reading }
import ./printing { Taken }
import ./runs { Run }
import ./schedule { Decision }

pub type Fate =
  | not_a_run                     // it's left alone
  | frozen                        // it stays until the printer has a whole copy
  | misplaced(is_outdated: Bool)  // it's in a subfolder or in another run, and stays there
  | current                       // it's the first whole copy of a run that the plan wants
  | outdated                      // it's withdrawn
  | kept(KeepReason)              // it's out of date, but can't be withdrawn

pub type KeepReason = has_run | has_order | has_unlisted(prefix: Text) | failed(reason: Text)

fn Fate.is_blocker(self) -> Bool { self is :misplaced(_) | :kept(_) }

// Says what's inside a run that mustn't be deleted with it.
fn reason_to_keep(run: Offered, nested: [Found]) -> KeepReason? {
  if nested.any(inner => run.found.contains(inner)) { return :has_run }
  if not run.contents.dropped_orders.is_empty() { return :has_order }
  :has_unlisted(try run.contents.unlisted.first())
}

// The jobs that would be blocked if the plan changed their runs. It's asked before there's a plan.
pub fn blocked_jobs(survey: Survey) -> Set<Text> {
  nested = survey.nested()
  var names = Set<Text>()
  for run in survey.offered {
    manifest = run.found.manifest else continue
    if run.found.is_nested() or reason_to_keep(run, nested) is not none {
      for job in manifest.jobs { names.add(job.name) }
    }
  }

  names
}

// The run is directly on its shelf, and nothing was found in it that has to be kept.
pub spec fn stands_alone(run: Offered, survey: Survey) -> Bool {
  not run.found.is_nested()
    and (every inner in survey.offered { not run.found.contains(inner.found) })
    and (every inner in survey.backups { not run.found.contains(inner) })
    and run.contents.dropped_orders.is_empty()
    and run.contents.unlisted.is_empty()
}

// Returns a fate for each of `survey.offered`. `planned` has each planned run's decision, by name.
pub fn decide(
  survey: Survey,
  planned: Map<Text, Decision>,
  taken: Taken,
  readings: [Reading],
  top: io.Folder,
  edit known: Digests,
) -> List<Fate> {
  claim result.size == survey.offered.size
  claim every at, run in survey.offered { result[at] is not :outdated or stands_alone(run, survey) }
  claim every at, run in survey.offered {
    result[at] is not :outdated
      or not printing.is_frozen_run(taken.record, run.found)
      or Taken.has_whole_copy(original: run.found) returned true
  }

  nested = survey.nested()
  var decided = List<Fate>(), current = Set<Text>()
  for run in survey.offered {
    found = run.found
    is_wanted = planned.has(found.name) and planned.get(found.name) != :withheld
    fate: Fate = if found.manifest is none and not planned.has(found.name) {
      :not_a_run
    } else if taken.is_frozen(found) and not taken.has_whole_copy(found, top, edit known) {
      :frozen
    } else if found.is_nested() {
      // The printer may be dragging its outer folder, so taking it out could alter a frozen run.
      :misplaced(has_outdated_job(found, readings, taken.record))
    } else if is_wanted and not current.has(found.name) and is_as_made(found, top, edit known) {
      :current
    } else if reason_to_keep(run, nested) is some(reason) {
      :kept(reason)
    } else {
      :outdated
    }

    if fate is :current { current.add(found.name) }
    decided.push(fate)
  }

  decided
}

fn is_as_made(found: Found, top: io.Folder, edit known: Digests) -> Bool {
  found.manifest?.name == found.name and found.damaged_file(top, edit known) is none
}

fn has_outdated_job(found: Found, readings: [Reading], record: Record) -> Bool {
  manifest = found.manifest else return false
  manifest.jobs.any(job => record.jobs.has(job.name) or not readings.has(:complete(job)))
}

// Runs are withdrawn in order. Says that no copy of this one has been left, or is still to come.
pub fn is_last_copy(offered: [Offered], decided: [Fate], at: Size) -> Bool {
  name = offered[at].run_name()
  for other in 0..offered.size {
    is_there = other > at or decided[other] is :current or decided[other].is_blocker()
    if is_there and offered[other].run_name() == name { return false }
  }

  true
}

// The runs that are left on the shelves, for the planned ones to reckon with.
pub data Left { current: List<Found> = [], blockers: List<Found> = [] }

pub fn Left.new(offered: [Offered], decided: [Fate]) -> Left {
  var left = Left {}
  for at, run in offered {
    if decided[at] is :current { left.current.push(run.found) }
    if decided[at].is_blocker() { left.blockers.push(run.found) }
  }

  left
}

// Returns a blocker that has the planned run's name, or any of its jobs.
pub fn Left.blocker_of(self, name: Str, run: Run) -> read Found? {
  @blockers.first_where(found => found.name == name or shares_a_job(found, run))
}

fn shares_a_job(found: Found, run: Run) -> Bool {
  manifest = found.manifest else return false
  manifest.jobs.any(old_job => run.jobs.any(job => job.name == old_job.name))
}
