// One pass over the studio's folder: look at everything, plan, and make the folder match the plan.
import io
import printf
import time
import ./diaries
import ./digests { Digests }
import ./findings { Found, Offered, RunMoved, Survey }
import ./frozen { Record }
import ./inbox
import ./lists
import ./offers { Loss }
import ./orders { Order, Reading }
import ./paperwork
import ./plans
import ./presses { Press }
import ./printing { Taken }
import ./reports { Entry, Report }
import ./runs { Run }
import ./schedule { Booked, Decision }
import ./search
import ./shelves { Shelf, Shelves }
import ./intake

// How often a pass starts again because a run has moved, before it gives up.
const max_attempts = 5

type Pass { studio: Path, top: io.Folder, shelves: Shelves, press: Press, report: Report }

pub fn replan(studio: Path, press: Press, today: time.Date, edit known: Digests) -> Report {
  known.forget_unused()
  for _ in 0..max_attempts {
    top = io.Folder.open_to_read(studio)
    var report = Report { today }
    calendar = lists.read_calendar(top, edit report.warnings)
    var pass = Pass {
      studio,
      top,
      shelves: Shelves.open(studio) catch RunMoved(_) { continue },
      press: Press { ..press, calendar },
      report,
    }

    paths = pass.run(edit known) catch RunMoved(_) { continue }
    pass.report.save(studio)

    // A run may have been moved since it was seen, and then the report is already wrong.
    if paths.all(path => pass.top.exists(path)) { return take pass.report }
  }

  fail io.error(studio, :changed)
}

// Returns the paths at which the report says that there are runs or orders on the shelves.
fn Pass.run(edit self, edit known: Digests) -> List<Text> {
  // No run is made for a job that the printer has, or that's in the record.
  claim before Shelves.publish(_, _, _, run, _) {
    last search.find_runs returned seen
      and last printing.freeze returned held
      and every job in run.jobs {
        not printing.is_taken(seen.taken, job.name) and frozen.is_new(held.record, job)
      }
  }

  // A run is made for the studio's press, and only goes to waiting/ if its jobs have time.
  claim before Shelves.publish(_, _, press, run, _) {
    press == old @press and plans.suits(press, run)
  }

  claim before Pass.shelve(_, run, shelf, _, _) {
    shelf is :proposed or schedule.can_wait(old @press, run, old @report.today)
  }

  // Nor does it go there unless the diary starts it after today and finishes it on time.
  claim before Pass.shelve(_, run, shelf, _, _) {
    shelf is :proposed
      or (last diaries.book returned diary
        and schedule.is_booked_in_time(old @press, run, diary, old @report.today))
  }

  // A job isn't proposed while it's on hold.
  claim before Pass.shelve(_, run, shelf, _, _) {
    shelf is :waiting or not schedule.has_job_on_hold(run, old @report.today)
  }

  claim before diaries.book(press, today, _, _) {
    press == old @press and today == old @report.today
  }

  // The plan is made from all the orders that were read, and from the record as it now stands.
  claim before intake.plan_open_orders(press, today, record, given, _, _) {
    press == old @press
      and today == old @report.today
      and last inbox.read_all returned found_orders
      and given == found_orders
      and last printing.freeze returned held
      and identical(record, held.record)
  }

  // The runs that are booked have the plan's jobs.
  claim if succeeds {
    last intake.plan_open_orders returned plan
      and last schedule.book returned booked
      and plans.has_same_jobs(old @press, booked.runs, plan)
  }

  // Each of them gets its turn, unless its only job is on hold.
  claim if succeeds {
    last schedule.book returned booked and every run in booked.runs {
      Pass.shelve(run: run) called
        or (run.jobs.size == 1 and schedule.has_job_on_hold(run, old @report.today))
    }
  }

  // The warnings about orders reach the report.
  claim if succeeds {
    last inbox.read_all returned found_orders
      and last printing.freeze returned held
      and last intake.plan_open_orders returned plan
      and intake.accounts_for(found_orders, plan, held.record, @report.warnings)
  }

  survey = search.find_runs(@top)
  taken = printing.freeze(@studio, survey.taken)
  for name in taken.newly_frozen { announce("frozen", name) }
  @report.printing = taken.names_in_printing()

  readings = inbox.read_all(@top.subfolder("orders"), edit known)
  @report.warnings.append(taken.warnings(readings, @top, edit known))
  @report.warnings.append(inbox.warnings(readings))

  @shelves.sync()
  losses = @shelves.losses(survey.offered, intake.open_names(readings, taken.record))
  @report.warnings.append(losses.map(loss => loss.warning()))

  stuck = stuck_jobs(survey)
  grouped = intake.plan_open_orders(
    @press,
    @report.today,
    taken.record,
    readings,
    stuck,
    edit @report.warnings,
  )
  order = lists.read_ink_order(@top, edit @report.warnings)
  unprinted = taken.unprinted(@press, order, @top, edit @report.warnings)
  Booked { runs: planned, diary } =
    schedule.book(@press, @report.today, order, unprinted.work, grouped, edit @report.warnings)
  @report.diary = diary.lines(order)

  decisions = schedule.decide(@press, planned, unprinted.inks, diary, @report.today)
  prove every at, run in planned {
    if decisions[at] is :withheld {
      run.jobs.size == 1 and schedule.has_job_on_hold(run, old @report.today)
    }
  }

  @report.warnings.append(schedule.warnings(@press, planned, diary, @report.today))
  for at, run in planned {
    @report.entries.push(entry_for(@press, @report.today, run, decisions[at]))
  }

  // Old runs go before new ones come, so that a job is never on the shelves twice.
  left = @withdraw_outdated(survey, taken, readings, edit known)
  var paths = survey.nested().filter(found => found.is_run()).map(found => found.path())
    + survey.offered.flat_map(run => run.contents.dropped_orders)
  for at, run in planned {
    invariant every done in planned[..at] {
      Pass.shelve(run: done) called
        or (done.jobs.size == 1 and schedule.has_job_on_hold(done, old @report.today))
    }

    if decisions[at] is :withheld {
      @report.withhold(at)
      continue
    }

    shelf: Shelf = if decisions[at].is_proposed { :proposed } else { :waiting }
    if @shelve(run, shelf, left, losses) is some(obstacle) {
      @report.hold_up(at, obstacle)
    } else {
      paths.push("{shelf.name}/{@report.entries[at].run}")
    }
  }

  @shelves.clear_scratch() catch e { @report.add_failure("Old runs can't be deleted: {e}.") }
  paths
}

// A run that's out of place isn't withdrawn, and nor is one with a run or an order in it.
fn stuck_jobs(survey: Survey) -> Set<Text> {
  nested = survey.nested()
  var names = Set<Text>()
  for run in survey.offered {
    found = run.found
    manifest = found.manifest else continue
    if found.is_nested()
        or run.contents.may_have_order()
        or nested.any(inner => found.holds(inner)) {
      for job in manifest.jobs { names.add(job.name) }
    }
  }

  names
}

// The runs that are left on the shelves: whole copies of planned ones, and those in their way.
data Left { current: List<Offered> = [], blocking: List<Offered> = [] }

fn Left.has_copy(self, run: Offered) -> Bool { has_copy(@current, run) or has_copy(@blocking, run) }

// Withdraws each run that isn't a whole copy of a planned one, or is withheld.
fn Pass.withdraw_outdated(
  edit self,
  survey: Survey,
  taken: Taken,
  readings: [Reading],
  edit known: Digests,
) -> Left {
  // A frozen run is only withdrawn if the printer has a whole copy, and never inside another run.
  claim before Shelves.withdraw(_, _, run, _) {
    not printing.is_frozen_run(taken.record, run.found)
      or Taken.has_whole_copy(original: run.found) returned true
  }

  claim before Shelves.withdraw(_, _, run, _) {
    not run.found.is_nested()
      and (every inner in survey.offered { not run.found.holds(inner.found) })
      and every inner in survey.backups { not run.found.holds(inner) }
  }

  // An order that was dropped in a run is never deleted with it.
  claim before Shelves.withdraw(_, _, run, _) {
    run.contents.dropped_orders.is_empty() and run.contents.unlisted.is_empty()
  }

  claim (old @report.warnings).is_prefix_of(@report.warnings)

  planned = Map.of(@report.entries, entry => (entry.run, entry.decision))
  nested = survey.nested()
  var left = Left {}
  for at, run in survey.offered {
    found = run.found
    if run.run_name() is not none or planned.has(found.name) {
      @report.warnings.append(run.contents.dropped_orders.map(folder => dropped_warning(folder)))
    }

    if found.manifest is none and not planned.has(found.name) {
      @report.warnings.push("\"{found.path()}\" isn't a run, and has been left alone.")
      continue
    }

    if taken.is_frozen(found) and not taken.has_whole_copy(found, @top, edit known) {
      @report.warnings.push(
        "\"{found.path()}\" is frozen, and stays so. Move it to printing/ or done/."
      )
      continue
    }

    // The printer may be dragging the folder around it, so taking it out could alter a frozen run.
    if found.is_nested() {
      @report.warnings.push(misplaced_warning(found, readings, taken.record))
      left.blocking.push(run)
      continue
    }

    is_current = planned.has(found.name)
      and planned.get(found.name) != :withheld
      and found.manifest?.name == found.name
      and not left.current.any(other => other.found.name == found.name)
      and found.damaged_file(@top, edit known) is none
    if is_current {
      left.current.push(run)
      continue
    }

    is_last_copy = not left.has_copy(run) and not has_copy(survey.offered[at + 1..], run)
    if not @withdraw(run, is_last_copy, nested) { left.blocking.push(run) }
  }

  left
}

// Back in waiting/ a run is kept or withdrawn like any other. If it were deleted, it would vanish.
fn misplaced_warning(found: Found, readings: [Reading], record: Record) -> Text {
  is_outdated = found.manifest is some(manifest)
    and manifest.jobs.any(job => record.jobs.has(job.name) or not readings.has(:complete(job)))
  caution = if is_outdated { "Don't print it, since it's out of date. " } else { "" }
  "\"{found.path()}\" is out of place. {caution}Move it back to waiting/."
}

fn dropped_warning(folder: Str) -> Text {
  "\"{folder}\" has a {inbox.note_name} that isn't part of its run. Move the order back to orders/."
}

fn has_copy(others: [Offered], run: Offered) -> Bool {
  others.any(other => other.run_name() == run.run_name())
}

fn Pass.withdraw(edit self, run: Offered, is_last_copy: Bool, nested: [Found]) -> Bool {
  found = run.found
  refusal = "Don't print \"{found.path()}\". It's out of date, but can't be removed"
  if reason_to_keep(run, nested) is some(reason) {
    @report.add_failure("{refusal}: {reason}.")
    return false
  }

  @shelves.withdraw(@top, run, is_last_copy) catch io.Error(e) {
    @report.add_failure("{refusal}: {e}.")
    return false
  }

  announce("withdrawn", found.name)
  true
}

fn reason_to_keep(run: Offered, nested: [Found]) -> Text? {
  Offered { found, contents } = run
  if nested.any(inner => found.holds(inner)) { return "it has another run in it" }
  if not contents.dropped_orders.is_empty() { return "it has an order in it" }
  prefix = try contents.unlisted.first()
  "\"{found.path()}/{prefix}\" can't be listed, and may have an order in it"
}

// Returns what kept the run off its shelf, if anything did. One run's failure, as when its artwork
// fills the disk, doesn't hold up the others.
fn Pass.shelve(self, run: Run, shelf: Shelf, left: Left, losses: Set<Loss>) -> Text? {
  claim before Shelves.publish(_, _, _, made, to) { made == run and to == shelf }
  claim before Shelves.move(_, _, to) { to == shelf }

  // A run only counts as shelved if it was found there, or has been put there.
  claim if succeeds and result is none {
    any other in left.current {
      other.found.name == paperwork.name(@press, run) and other.found.folder == shelf.name
    }
      or Shelves.move returned _
      or Shelves.publish returned _
  }

  // A job whose run has vanished only gets another once its warning has been saved.
  claim before Shelves.publish(_, _, _, made, _) {
    every loss in losses {
      every job in made.jobs {
        job.name != loss.job
          or any reports.add_warnings(_, added) returned _ { added.has(loss.warning()) }
      }
    }
  }

  name = paperwork.name(@press, run)
  {
    if left.current.first_where(other => other.found.name == name)?.found is some(found) {
      if found.folder == shelf.name { return none }
      @shelves.move(found, shelf)
    } else if left.blocking.first_where(other => is_in_the_way(other.found, name, run))?.found
        is some(found) {
      return "is held up by \"{found.path()}\""
    } else {
      if losses.any(loss => run.jobs.any(job => job.name == loss.job)) {
        reports.add_warnings(@studio, losses.map(loss => loss.warning()))
      }

      @shelves.publish(@top, @press, run, shelf)
    }
  } catch io.Error(e) {
    return "can't be put in {shelf.name}/: {e}"
  }

  announce(shelf.name, name)
  none
}

fn is_in_the_way(found: Found, name: Str, run: Run) -> Bool {
  if found.name == name { return true }
  manifest = found.manifest else return false
  manifest.jobs.any(old_job => run.jobs.any(job => job.name == old_job.name))
}

fn announce(event: Str, run: Str) {
  Console.print("{event}: {printf.replace_control_chars(run)}")
}

fn entry_for(press: Press, today: time.Date, run: Run, decision: Decision) -> Entry {
  Entry {
    run: paperwork.name(press, run),
    jobs: run.jobs.map(job => job.name),
    sheets: run.sheets,
    last_day: press.last_day_to_start(run),
    decision,
    held_until: orders.held_until(run.jobs, today),
  }
}
