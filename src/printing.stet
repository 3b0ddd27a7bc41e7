// The runs that the printer has taken, in printing/ and done/. Those folders are only ever read.
import io
import json
import ./digests { Digests }
import ./findings { Found, RunMoved }
import ./frozen { Record }
import ./lists
import ./lots { InkOrder, Work, max_lots }
import ./manifests
import ./notes { Inks, Quantity }
import ./orders { Reading }
import ./paperwork
import ./presses { Press }
import ./records

pub type Taken {
  printing: List<Found>,
  done: List<Found>,
  pub readonly record: Record,
  pub readonly newly_frozen: List<Text>,
}

// One of the runs that were found in printing/ or done/ has a job of this name.
pub spec fn is_taken(all: [Found], name: Str) -> Bool {
  any found in all {
    found.folder is "printing" | "done"
      and found.manifest is some(manifest)
      and any job in manifest.jobs { job.name == name }
  }
}

// Saves the jobs of any new run in printing/ or done/ in the record.
pub fn freeze(studio: Path, all: [Found]) -> Taken {
  claim if succeeds {
    every name: Text {
      if is_taken(all, name) { result.record.jobs.has(name) }
    }
  }

  // No job that was in the saved record is dropped or changed.
  claim if succeeds {
    last load_record returned saved
      and every name, job in saved.jobs { result.record.jobs.get(name) == job }
  }

  printing = all.filter(found => found.folder == "printing")
  done = all.filter(found => found.folder == "done")
  path: Path = "{studio}/.pressruns/frozen.json"
  var record = load_record(studio), newly_frozen = List<Text>()
  taken = done + printing
  for at, found in taken {
    invariant every earlier in taken[..at] {
      if earlier.manifest is some(manifest) {
        every job in manifest.jobs { record.jobs.has(job.name) }
      }
    }

    manifest = found.manifest else continue
    if record.freeze(manifest.name, manifest.jobs) { newly_frozen.push(manifest.name) }
  }

  // The last pass may have been cut short before its save was durable.
  if newly_frozen.is_empty() { io.sync_parent(path) } else { io.save(path, json.encode(record)) }
  Taken { printing, done, record, newly_frozen }
}

fn load_record(studio: Path) -> Record {
  records.load<Record>(studio, "frozen.json") else Record.new()
}

pub fn Taken.names_in_printing(self) -> List<Text> {
  @printing.filter(found => found.is_run()).map(found => found.name)
}

// `inks` has each run's unfinished inks, even if the run is left out of `work` and the diary.
pub data Unprinted { work: List<Work> = [], inks: List<Inks> = [] }

// What's left to print of each run in printing/, once however many copies it has there.
pub fn Taken.unprinted(
  self,
  press: Press,
  ink_order: InkOrder,
  top: io.Folder,
  edit warnings: List<Text>,
) -> Unprinted {
  var unprinted = Unprinted {}
  for _, copies in @printing.group_by(
    found => found.manifest.map(manifest => Text(manifest.name))
  ) {
    manifest = copies[0].manifest else continue
    inks = manifest.jobs.first()?.note.inks else continue
    var finished = Set<Text>(), told: Quantity? = none
    for found in copies {
      finished.extend(lists.read_printed(top, found.path(), inks, edit warnings))
      told = told else read_sheets(top, found)

      // If the run has just been moved, its files only seemed to be missing.
      if not top.exists(found.path()) { fail RunMoved {} }
    }

    unfinished = inks.filter(ink => not finished.has(ink))
    if Inks.of(unfinished) is some(to_print) { unprinted.inks.push(to_print) }

    left_out = "DIARY.txt leaves out \"{copies[0].path()}\", since"
    sheets = told else {
      warnings.push("{left_out} its sheets can't be told from its ticket.")
      continue
    }

    if lots.split(press, ink_order, manifest.name, unfinished, sheets) is some(left) {
      unprinted.work.push(Work { run: manifest.name, jobs: manifest.jobs, lots: left })
    } else {
      warnings.push("{left_out} it has over {max_lots} lots.")
    }
  }

  unprinted
}

fn read_sheets(top: io.Folder, found: Found) -> Quantity? {
  ticket = top.read("{found.path()}/{manifests.ticket_name}") catch _ { return none }
  paperwork.sheets_on(ticket.utf8_lossy())
}

// The record says that one of its jobs belongs to this run.
pub spec fn is_frozen_run(record: Record, found: Found) -> Bool {
  found.manifest is some(manifest) and any job in manifest.jobs {
    record.jobs.get(job.name) is some(frozen_job) and frozen_job.run == manifest.name
  }
}

pub fn Taken.is_frozen(self, found: Found) -> Bool {
  claim result == is_frozen_run(@record, found)

  manifest = found.manifest else return false
  manifest.jobs.any(job => @record.run_of(job.name) == manifest.name)
}

// A drag between two disks, or with Ctrl pressed, copies a run. Its original is needed until then.
pub fn Taken.has_whole_copy(self, original: Found, top: io.Folder, edit known: Digests) -> Bool {
  for found in @printing + @done {
    if found.manifest == original.manifest and found.damaged_file(top, edit known) is none {
      return true
    }
  }

  false
}

fn freezes_nothing(found: Found) -> Text {
  "\"{found.path()}\" has no readable {manifests.file_name}, so it freezes nothing."
}

// What the printer should know of printing/ and done/, apart from edits to their orders.
pub fn Taken.warnings(
  self,
  readings: [Reading],
  top: io.Folder,
  edit known: Digests,
) -> List<Text> {
  order_names = Set.of(readings.map(reading => reading.name()))
  var warnings = List<Text>(), first_paths = Map<Text, Text>(), done_paths = Map<Text, Text>()
  for found in @done {
    if found.may_hide_run { warnings.push(freezes_nothing(found)) }
    manifest = found.manifest else continue
    first_paths[manifest.name] = found.path()
    for job in manifest.jobs { done_paths[job.name] = found.path() }
  }

  for found in @printing {
    path = found.path()
    manifest = found.manifest else {
      warnings.push(freezes_nothing(found))
      continue
    }

    if @printing.any(outer => outer.contains(found)) {
      warnings.push("\"{path}\" is inside another run, where it may be overlooked.")
    }

    if first_paths.get(manifest.name) is some(first) {
      warnings.push("\"{path}\" and \"{first}\" are the same run. Print only one.")
      continue
    }

    first_paths[manifest.name] = path
    if found.damaged_file(top, edit known) is some(file) {
      warnings.push("\"{path}\" isn't as it was proposed: {file} is missing or has changed.")
    }

    for job in manifest.jobs {
      if @record.run_of(job.name) is some(run) and run != manifest.name {
        warnings.push(
          "\"{path}\" would print \"{job.name}\" twice: that job belongs to run \"{run}\"."
        )
      } else if done_paths.get(job.name) is some(other) {
        warnings.push(
          "\"{path}\" would print \"{job.name}\" twice: that job is also in \"{other}\"."
        )
      } else if not order_names.has(job.name) {
        warnings.push("Order \"{job.name}\" is gone from orders/, but is still in \"{path}\".")
      }
    }
  }

  warnings
}
