// The two folders of runs that are still the watcher's to change.
//
// The printer may drag a run away at any moment, so a run is never changed where it stands. It's
// built out of sight and renamed in, and it's renamed out of sight before it's deleted. Of the
// printer's rename and the watcher's, only one can succeed, so whoever gets a run gets all of it.
import io
import json
import ./digests
import ./manifests { Found, Manifest, RunMoved }
import ./orders { FileDigest }
import ./paperwork
import ./presses { Press }
import ./runs { Run }

pub type Shelf = waiting | proposed

pub type Shelves { studio: Path, scratch: io.Folder }

pub fn Shelves.open(studio: Path) -> Shelves {
  shelves = Shelves { studio, scratch: io.Folder.open_or_create("{studio}/.pressruns/scratch") }
  for shelf in Shelf.all { io.make_folders(shelves.folder(shelf)) }
  shelves
}

// A shelf is never held open, since an open folder would follow a drag of it into printing/.
fn Shelves.folder(self, shelf: Shelf) -> Path {
  match shelf {
    :waiting => "{@studio}/waiting"
    :proposed => "{@studio}/proposed"
  }
}

fn Shelves.on_shelf(self, shelf: Shelf, name: Str) -> Path { "{@folder(shelf)}/{name}" }
fn Shelves.in_scratch(self, name: Str) -> Path { "{@studio}/.pressruns/scratch/{name}" }

// `rename_new` and a durable `rename` open both folders first, so the syncs are done here. All that
// a run can replace is an empty folder. What's missing may be the run, or a shelf at either end.
fn rename_run(from: Path, to: Path) {
  {
    io.rename(from, to, durable: false)
    io.sync_parent(to)
    io.sync_parent(from)
  } catch io.Error { reason: :missing, .. } {
    fail RunMoved {}
  }
}

fn Shelves.take_out(self, found: Found, to: Path) {
  shelf = Shelf.from_name(found.folder) else panic("only a run on a shelf is moved")
  rename_run(@on_shelf(shelf, found.name), to)
}

pub fn Shelves.move(self, found: Found, to: Shelf) { @take_out(found, @on_shelf(to, found.name)) }

// The run stays in the scratch folder until that's cleared.
pub fn Shelves.withdraw(self, found: Found) {
  @scratch.remove_tree(found.name, durable: false)
  @take_out(found, @in_scratch(found.name))
}

// A pass that was cut short may have left a rename that a power cut would still undo.
pub fn Shelves.sync(self) {
  for shelf in Shelf.all { io.sync(@folder(shelf)) }
}

pub fn Shelves.clear_scratch(self) {
  for name in @scratch.list_names() { @scratch.remove_tree(name, durable: false) }
}

// The run gets its own copy of the artwork, so that a client's later edits can't reach it. Fails
// with :changed if a file is no longer the one that was planned.
pub fn Shelves.publish(self, top: io.Folder, press: Press, run: Run, shelf: Shelf) {
  // Withdrawn and half-made runs may have the room that this one needs. The pass tries again at its
  // end, and reports what can't be deleted.
  @clear_scratch() catch io.Error(_) {}

  name = paperwork.name(press, run)
  @scratch.remove_tree(name, durable: false)
  @scratch.make_folders(name, durable: false)
  draft = @scratch.subfolder(name)

  var files: List<FileDigest> = [
    write(draft, manifests.ticket_name, paperwork.ticket(press, run)),
    write(draft, manifests.drawing_name, paperwork.drawing(run)),
  ]
  for job in run.jobs {
    for file in job.artwork {
      copied = FileDigest { ..file, name: "{manifests.artwork_name}/{job.name}/{file.name}" }
      copy_artwork(top, "orders/{job.name}/{file.name}", draft, copied)
      files.push(copied)
    }
  }

  _ = write(draft, manifests.file_name, json.encode(Manifest { name, jobs: run.jobs, files }))
  draft.sync_tree()
  rename_run(@in_scratch(name), @on_shelf(shelf, name))
}

fn write(draft: io.Folder, name: Str, text: Str) -> FileDigest {
  draft.save(name, text, durable: false)
  FileDigest { name, sha256: digests.of_bytes(text) }
}

fn copy_artwork(top: io.Folder, source: Str, draft: io.Folder, target: FileDigest) {
  draft.make_folders(target.name.cut_last('/').0, durable: false)
  draft.save_with(target.name, durable: false, add => {
    if digests.read_through(top, source, add) != target.sha256 { fail top.error(source, :changed) }
  })
}
