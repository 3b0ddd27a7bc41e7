// Notices the runs that leave the shelves unseen, since their jobs may have been printed.
//
// A run gets a receipt before it reaches a shelf, and the watcher only deletes a run after its
// receipt. So a run that has a receipt and is nowhere to be found was taken by someone else. Each
// receipt is a file of its own, so that withdrawing a run needs no room on the disk.
//
// A run may be taken a file at a time, so one that lacks a file counts as vanished too.
import io
import json { Json }
import ./digests
import ./findings { Offered }
import ./inbox
import ./manifests { Manifest }
import ./records

// `files` has what the run was made with, apart from its manifest. Older receipts don't list them.
data Receipt {
  run: Text,
  jobs: List<Text>,
  files: List<Text> = [manifests.ticket_name, manifests.drawing_name],
}

Receipt is Json { is_saved = true }

fn receipt_for(manifest: Manifest) -> Receipt {
  Receipt {
    run: manifest.name,
    jobs: manifest.jobs.map(job => job.name),
    files: manifest.files.map(file => file.name),
  }
}

// A job, and a run of it that has vanished.
pub data Loss { job: Text, run: Text }

data Losses { all: Set<Loss> = Set() }

Losses is Json { is_saved = true }

const advice = "has vanished. Check before you print it."

pub fn Loss.warning(self) -> Text {
  "Order \"{@job}\" may already have been printed, since run \"{@run}\" {advice}"
}

pub fn is_loss_warning(line: Str) -> Bool { line.ends_with(advice) }

// What a run's receipt is filed under. A name that's read from a manifest may not suit a file.
pub fn key_of(run: Str) -> Text { digests.of_bytes(run) }

pub type Offers { studio: Path, receipts: io.Folder }

pub fn Offers.open(studio: Path) -> Offers {
  Offers { studio, receipts: io.Folder.open_or_create("{studio}/.pressruns/offered") }
}

pub fn Offers.remember(self, manifest: Manifest) {
  @receipts.save(key_of(manifest.name), json.encode(receipt_for(manifest)))
}

fn Offers.load(self, key: Str) -> Receipt? { records.load<Receipt>(@studio, "offered/{key}") }

pub fn Offers.forget(self, key: Str) { @receipts.remove(key) }

// Brings the receipts up to date with the shelves, and returns the losses to warn of. `in_scratch`
// has the keys of the runs that the watcher has, and `open` has the orders that aren't frozen.
pub fn Offers.check(self, offered: [Offered], in_scratch: [Text], open: Set<Text>) -> Set<Loss> {
  // If any part of a run has been taken, each of its jobs that still needs printing is warned of.
  claim if succeeds {
    every loss: Loss {
      if open.has(loss.job) and any run in offered { is_partly_taken(run, loss) } {
        result.has(loss)
      }
    }
  }

  @receipts.sync()  // The last pass may have been cut short before its changes were durable.
  keys = Set.of(@receipts.list_names().filter(name => not inbox.is_clutter(name)))
  var located = Set.of(in_scratch)
  for run in offered {
    key = key_of(run.run_name() else continue)

    // The run may have been dragged back, or made before there were receipts.
    if not keys.has(key) and run.found.manifest is some(manifest) { @remember(manifest) }
    located.add(key)
  }

  gone = keys.difference(located).keys()
  vanished = gone.filter_map(key => @load(key)) + @incomplete(offered)
  saved = records.load<Losses>(@studio, "vanished.json") else Losses {}
  losses = losses_now(saved.all, vanished, open)

  path: Path = "{@studio}/.pressruns/vanished.json"
  if losses == saved.all {
    io.sync_parent(path)
  } else {
    io.save(path, json.encode(Losses { all: losses }))
  }

  for key in gone { @forget(key) }
  losses
}

// The loss is of this run, which lacks a file that its manifest lists.
spec fn is_partly_taken(run: Offered, loss: Loss) -> Bool {
  run.found.manifest is some(manifest)
    and manifest.name == loss.run
    and (any job in manifest.jobs { job.name == loss.job })
    and any file in manifest.files { run.contents.lacks(file.name) }
}

// Returns a receipt for each run that lacks a file that it was made with.
fn Offers.incomplete(self, offered: [Offered]) -> List<Receipt> {
  claim if succeeds {
    every loss: Loss {
      every run in offered { not is_partly_taken(run, loss) or is_among(result, loss) }
    }
  }

  var receipts = List<Receipt>()
  for run in offered {
    name = run.run_name() else continue
    Offered { found, contents } = run
    receipt =
      found.manifest.map(manifest => receipt_for(manifest)) else @load(key_of(name)) else continue
    if contents.lacks(manifests.file_name) or receipt.files.any(file => contents.lacks(file)) {
      receipts.push(receipt)
    }
  }

  receipts
}

spec fn is_among(receipts: [Receipt], loss: Loss) -> Bool {
  any receipt in receipts { receipt.run == loss.run and receipt.jobs.has(loss.job) }
}

fn losses_now(earlier: Set<Loss>, vanished: [Receipt], open: Set<Text>) -> Set<Loss> {
  // A loss starts when its run vanishes, and lasts for just as long as its job is open.
  claim every loss: Loss {
    result.has(loss) == (open.has(loss.job) and (earlier.has(loss) or is_among(vanished, loss)))
  }

  var losses = earlier
  for at, receipt in vanished {
    invariant every loss: Loss {
      losses.has(loss) == (earlier.has(loss) or is_among(vanished[..at], loss))
    }

    losses.extend(receipt.jobs.map(job => Loss { job, run: receipt.run }))
  }

  losses.retain(loss => open.has(loss.job))
  losses
}
