// The two folders of runs that are still the watcher's to change.
//
// The printer may drag a run away at any moment, so a run is never changed where it stands. It's
// built out of sight and renamed in, and it's renamed out of sight before it's deleted. Of the
// printer's rename and the watcher's, only one can succeed, so whoever gets a run gets all of it.
//
// Out of sight is the scratch folder, where a run is under the key of its receipt. So wherever a
// pass is cut short, the next can tell that the run is the watcher's, and hasn't vanished.
import io
import json
import ./digests
import ./findings { Found, Offered, RunMoved }
import ./manifests { Manifest }
import ./offers { Loss, Offers }
import ./orders { FileDigest }
import ./paperwork
import ./presses { Press }
import ./runs { Run }
import ./search

pub type Shelf = waiting | proposed

pub type Shelves { studio: Path, scratch: io.Folder, offers: Offers }

pub fn Shelves.open(studio: Path) -> Shelves {
  scratch = io.Folder.open_or_create("{studio}/.pressruns/scratch")
  shelves = Shelves { studio, scratch, offers: Offers.open(studio) }
  for shelf in Shelf.all {
    io.make_folders(shelves.folder(shelf))
    io.make_folders(shelves.leaving(shelf))
    shelves.put_back(shelf)  // The last pass may have been cut short in the middle of a withdrawal.
  }

  shelves
}

// A shelf is never kept open, since an open folder would follow a drag of it into printing/.
fn Shelves.folder(self, shelf: Shelf) -> Path {
  match shelf {
    :waiting => "{@studio}/waiting"
    :proposed => "{@studio}/proposed"
  }
}

// Where a run that's being withdrawn is looked over, once nobody can change it.
fn Shelves.leaving(self, shelf: Shelf) -> Path { "{@studio}/.pressruns/leaving/{shelf.name}" }

fn Shelves.put_back(self, shelf: Shelf) {
  for name in io.list_names(@leaving(shelf)) {
    rename_run("{@leaving(shelf)}/{name}", @on_shelf(shelf, name))
  }
}

fn Shelves.on_shelf(self, shelf: Shelf, name: Str) -> Path { "{@folder(shelf)}/{name}" }
fn Shelves.in_scratch(self, name: Str) -> Path { "{@studio}/.pressruns/scratch/{name}" }

// `rename_new` and a durable `rename` open both folders first, so the syncs are done here. All that
// a run can replace is an empty folder. What's missing may be the run, or a shelf at either end.
fn rename_run(from: Path, to: Path) {
  {
    io.rename(from, to, durable: false)
    io.sync_parent(to)
    io.sync_parent(from)
  } catch io.Error { reason: :missing, .. } {
    fail RunMoved {}
  }
}

fn shelf_of(found: Found) -> Shelf {
  Shelf.from_name(found.folder) else panic("only a run on a shelf is moved")
}

pub fn Shelves.move(self, found: Found, to: Shelf) {
  rename_run(@on_shelf(shelf_of(found), found.name), @on_shelf(to, found.name))
}

// The run stays in the scratch folder until that's cleared. Only its last copy takes the key of its
// receipt, since any other could still vanish.
pub fn Shelves.withdraw(self, top: io.Folder, outdated: Offered, is_last_copy: Bool) {
  claim if succeeds { last search.is_safe_to_delete returned true }

  found = outdated.found
  run = if is_last_copy { outdated.run_name() } else { none }
  key = offers.key_of(run else found.path())
  @discard(key)

  shelf = shelf_of(found)
  aside: Path = "{@leaving(shelf)}/{found.name}"
  rename_run(@on_shelf(shelf, found.name), aside)
  if not search.is_safe_to_delete(top, ".pressruns/leaving/{shelf.name}", outdated) {
    @put_back(shelf)
    fail RunMoved {}
  }

  rename_run(aside, @in_scratch(key))
}

// Returns the jobs in `open` whose runs have vanished, whole or in part, now or earlier.
pub fn Shelves.losses(self, offered: [Offered], open: Set<Text>) -> Set<Loss> {
  @try_to_clear_scratch()
  @offers.check(offered, @scratch.list_names(), open)
}

// A pass that was cut short may have left a rename that a power cut would still undo.
pub fn Shelves.sync(self) {
  for shelf in Shelf.all { io.sync(@folder(shelf)) }
  @scratch.sync()
}

fn Shelves.discard(self, key: Str) {
  // Otherwise a pass that's cut short would leave a run that seems to have vanished.
  claim before io.Folder.remove_tree(_, removed, _) { Offers.forget(key: removed) returned _ }

  if not @scratch.exists(key) { return }
  @sync()  // A run that a power cut put back on its shelf would still need its receipt.
  @offers.forget(key)
  @scratch.remove_tree(key, durable: false)
}

pub fn Shelves.clear_scratch(self) {
  for key in @scratch.list_names() { @discard(key) }
}

// Withdrawn and half-made runs may have the room that's needed next. The pass tries again at its
// end, and reports what can't be deleted.
fn Shelves.try_to_clear_scratch(self) {
  @clear_scratch() catch io.Error(_) {}
}

// The run gets its own copy of the artwork, so that a client's later edits can't reach it. Fails
// with :changed if a file is no longer the one that was planned.
pub fn Shelves.publish(self, top: io.Folder, press: Press, run: Run, shelf: Shelf) {
  claim before rename_run(_, _) { Offers.remember returned _ }

  @try_to_clear_scratch()
  name = paperwork.name(press, run)
  key = offers.key_of(name)
  @discard(key)
  @scratch.make_folders(key, durable: false)
  draft = @scratch.subfolder(key)

  var files: List<FileDigest> = [
    write(draft, manifests.ticket_name, paperwork.ticket(press, run)),
    write(draft, manifests.drawing_name, paperwork.drawing(run)),
  ]
  for job in run.jobs {
    for file in job.artwork {
      copied = FileDigest { ..file, name: "{manifests.artwork_name}/{job.name}/{file.name}" }
      copy_artwork(top, "orders/{job.name}/{file.name}", draft, copied)
      files.push(copied)
    }
  }

  manifest = Manifest { name, jobs: run.jobs, files }
  _ = write(draft, manifests.file_name, json.encode(manifest))
  draft.sync_tree()
  @scratch.sync()
  @offers.remember(manifest)
  rename_run(@in_scratch(key), @on_shelf(shelf, name))
}

fn write(draft: io.Folder, name: Str, text: Str) -> FileDigest {
  draft.save(name, text, durable: false)
  FileDigest { name, sha256: digests.of_bytes(text) }
}

fn copy_artwork(top: io.Folder, source: Str, draft: io.Folder, target: FileDigest) {
  draft.make_folders(target.name.cut_last('/').0, durable: false)
  draft.save_with(target.name, durable: false, add => {
    if digests.read_through(top, source, add) != target.sha256 { fail top.error(source, :changed) }
  })
}
