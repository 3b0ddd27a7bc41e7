// One pass over the studio's folder: look at everything, plan, and make the folder match the plan.
import io
import printf
import time
import ./diaries
import ./digests { Digests }
import ./fates { Fate, Left }
import ./findings { RunMoved, Survey }
import ./frozen
import ./inbox
import ./intake
import ./lists
import ./offers { Loss }
import ./orders { Reading }
import ./paperwork
import ./plans
import ./presses { Press }
import ./printing { Taken }
import ./reports { Entry, Obstacle, Report }
import ./runs { Run }
import ./schedule { Booked, Decision }
import ./search
import ./shelf_warnings
import ./shelves { Shelf, Shelves }

// How often a pass starts again because a run has moved, before it gives up.
const max_attempts = 5

type Pass { studio: Path, top: io.Folder, shelves: Shelves, press: Press, report: Report }

pub fn replan(studio: Path, press: Press, today: time.Date, edit known: Digests) -> Report {
  known.forget_unused()
  for _ in 0..max_attempts {
    top = io.Folder.open_to_read(studio)
    var report = Report { today }
    calendar = lists.read_calendar(top, edit report.warnings)
    var pass = Pass {
      studio,
      top,
      shelves: Shelves.open(studio) catch RunMoved(_) { continue },
      press: Press { ..press, calendar },
      report,
    }

    paths = pass.run(edit known) catch RunMoved(_) { continue }
    pass.report.save(studio)

    // A run may have been moved since it was seen, and then the report is already wrong.
    if paths.all(path => pass.top.exists(path)) { return take pass.report }
  }

  fail io.error(studio, :changed)
}

// Returns the paths at which the report says that there are runs or orders on the shelves.
fn Pass.run(edit self, edit known: Digests) -> List<Text> {
  // No run is made for a job that the printer has, or that's in the record.
  claim before Shelves.publish(_, _, _, run, _) {
    last search.find_runs returned seen
      and last printing.freeze returned now_taken
      and every job in run.jobs {
        not printing.is_taken(seen.taken, job.name) and frozen.is_new(now_taken.record, job)
      }
  }

  // A run is made for the studio's press, and only goes to waiting/ if its jobs have time.
  claim before Shelves.publish(_, _, press, run, _) {
    press == old @press and plans.suits(press, run)
  }

  claim before Pass.shelve(_, run, shelf, _, _) {
    shelf is :proposed or schedule.can_wait(old @press, run, old @report.today)
  }

  // Nor does it go there unless the diary starts it after today and finishes it on time.
  claim before Pass.shelve(_, run, shelf, _, _) {
    shelf is :proposed
      or (last diaries.book returned diary
        and schedule.is_booked_in_time(old @press, run, diary, old @report.today))
  }

  // A job isn't proposed while it's on hold.
  claim before Pass.shelve(_, run, shelf, _, _) {
    shelf is :waiting or not schedule.has_job_on_hold(run, old @report.today)
  }

  claim before diaries.book(press, today, _, _) {
    press == old @press and today == old @report.today
  }

  // The plan is made from all the orders that were read, and from the record as it now stands.
  claim before intake.plan_open_orders(press, today, record, given, _, _) {
    press == old @press
      and today == old @report.today
      and last inbox.read_all returned found_orders
      and given == found_orders
      and last printing.freeze returned now_taken
      and identical(record, now_taken.record)
  }

  // The runs that are booked have the plan's jobs.
  claim if succeeds {
    last intake.plan_open_orders returned plan
      and last schedule.book returned booked
      and plans.has_same_jobs(old @press, booked.runs, plan)
  }

  // Each of them gets its turn, unless its only job is on hold.
  claim if succeeds {
    last schedule.book returned booked and every run in booked.runs {
      Pass.shelve(run: run) called
        or (run.jobs.size == 1 and schedule.has_job_on_hold(run, old @report.today))
    }
  }

  // The warnings about orders reach the report.
  claim if succeeds {
    last inbox.read_all returned found_orders
      and last printing.freeze returned now_taken
      and last intake.plan_open_orders returned plan
      and intake.accounts_for(found_orders, plan, now_taken.record, @report.warnings)
  }

  survey = search.find_runs(@top)
  taken = printing.freeze(@studio, survey.taken)
  for name in taken.newly_frozen { announce("frozen", name) }
  @report.printing = taken.names_in_printing()

  readings = inbox.read_all(@top.subfolder("orders"), edit known)
  @report.warnings.append(taken.warnings(readings, @top, edit known))
  @report.warnings.append(inbox.warnings(readings))

  @shelves.sync()
  losses = @shelves.losses(survey.offered, intake.open_names(readings, taken.record))
  @report.warnings.append(losses.map(loss => loss.warning()))

  grouped = intake.plan_open_orders(
    @press,
    @report.today,
    taken.record,
    readings,
    fates.blocked_jobs(survey),
    edit @report.warnings,
  )
  ink_order = lists.read_ink_order(@top, edit @report.warnings)
  unprinted = taken.unprinted(@press, ink_order, @top, edit @report.warnings)
  Booked { runs: planned, diary } =
    schedule.book(@press, @report.today, ink_order, unprinted.work, grouped, edit @report.warnings)
  @report.diary = diary.lines(ink_order)

  decisions = schedule.decide(@press, planned, unprinted.inks, diary, @report.today)
  prove every at, run in planned {
    if decisions[at] is :withheld {
      run.jobs.size == 1 and schedule.has_job_on_hold(run, old @report.today)
    }
  }

  @report.warnings.append(schedule.warnings(@press, planned, diary, @report.today))
  names = planned.map(run => paperwork.name(@press, run))
  var by_name = Map<Text, Decision>()
  for at, name in names { by_name[name] = decisions[at] }

  // Old runs go before new ones come, so that a job is never on the shelves twice.
  decided = @withdraw_outdated(survey, by_name, taken, readings, edit known)
  shelf_warnings.add(edit @report, survey.offered, decided)
  left = Left.new(survey.offered, decided)
  var paths = survey.nested().filter(found => found.is_run()).map(found => found.path())
    + survey.offered.flat_map(run => run.contents.dropped_orders)
  for at, run in planned {
    invariant every done in planned[..at] {
      Pass.shelve(run: done) called
        or (done.jobs.size == 1 and schedule.has_job_on_hold(done, old @report.today))
    }

    entry = Entry.new(@press, @report.today, run, names[at], decisions[at])
    if decisions[at] is :withheld {
      @report.add_withheld(entry)
      continue
    }

    shelf: Shelf = if decisions[at].is_proposed { :proposed } else { :waiting }
    if @shelve(run, shelf, left, losses) is some(obstacle) {
      @report.add_unshelved(entry, obstacle)
    } else {
      @report.entries.push(entry)
      paths.push("{shelf.name}/{names[at]}")
    }
  }

  @shelves.clear_scratch() catch e { @report.add_failure("Old runs can't be deleted: {e}.") }
  paths
}

// Withdraws the runs that `fates.decide` finds outdated, and returns what became of each of
// `survey.offered`. `Shelves.withdraw` takes a second look, since a run may have changed since.
fn Pass.withdraw_outdated(
  self,
  survey: Survey,
  planned: Map<Text, Decision>,
  taken: Taken,
  readings: [Reading],
  edit known: Digests,
) -> List<Fate> {
  // A frozen run is only withdrawn if the printer has a whole copy, and never inside another run.
  claim before Shelves.withdraw(_, _, run, _) {
    not printing.is_frozen_run(taken.record, run.found)
      or Taken.has_whole_copy(original: run.found) returned true
  }

  claim before Shelves.withdraw(_, _, run, _) {
    not run.found.is_nested()
      and (every inner in survey.offered { not run.found.contains(inner.found) })
      and every inner in survey.backups { not run.found.contains(inner) }
  }

  // An order that was dropped in a run is never deleted with it.
  claim before Shelves.withdraw(_, _, run, _) {
    run.contents.dropped_orders.is_empty() and run.contents.unlisted.is_empty()
  }

  var decided = fates.decide(survey, planned, taken, readings, @top, edit known)
  for at, run in survey.offered {
    if decided[at] is not :outdated { continue }
    is_last_copy = fates.is_last_copy(survey.offered, decided, at)
    @shelves.withdraw(@top, run, is_last_copy) catch io.Error(e) {
      decided[at] = :kept(:failed("{e}"))
      continue
    }

    announce("withdrawn", run.found.name)
  }

  decided
}

// Returns what kept the run off its shelf, if anything did. One run's failure, as when its artwork
// fills the disk, doesn't stop the others.
fn Pass.shelve(self, run: Run, shelf: Shelf, left: Left, losses: Set<Loss>) -> Obstacle? {
  claim before Shelves.publish(_, _, _, made, to) { made == run and to == shelf }
  claim before Shelves.move(_, _, to) { to == shelf }

  // A run only counts as shelved if it was found there, or has been put there.
  claim if succeeds and result is none {
    any found in left.current {
      found.name == paperwork.name(@press, run) and found.folder == shelf.name
    }
      or Shelves.move returned _
      or Shelves.publish returned _
  }

  // A job whose run has vanished only gets another once its warning has been saved.
  claim before Shelves.publish(_, _, _, made, _) {
    every loss in losses {
      every job in made.jobs {
        job.name != loss.job
          or any reports.add_warnings(_, added) returned _ { added.has(loss.warning()) }
      }
    }
  }

  name = paperwork.name(@press, run)
  {
    if left.current.first_where(found => found.name == name) is some(found) {
      if found.folder == shelf.name { return none }
      @shelves.move(found, shelf)
    } else if left.blocker_of(name, run) is some(found) {
      return :blocker(found.path())
    } else {
      if losses.any(loss => run.jobs.any(job => job.name == loss.job)) {
        reports.add_warnings(@studio, losses.map(loss => loss.warning()))
      }

      @shelves.publish(@top, @press, run, shelf)
    }
  } catch io.Error(e) {
    return :failed(shelf.name, "{e}")
  }

  announce(shelf.name, name)
  none
}

fn announce(event: Str, run: Str) {
  Console.print("{event}: {printf.replace_control_chars(run)}")
}
