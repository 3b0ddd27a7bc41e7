// The two folders of runs that are still the watcher's to change.
//
// The printer may drag a run away at any moment, so a run is never changed where it stands. It's
// built out of sight and renamed in, and it's renamed out of sight before it's deleted. Of the
// printer's rename and the watcher's, only one can succeed, so whoever gets a run gets all of it.
import io
import json
import ./digests
import ./manifests { Found, Manifest, RunMoved }
import ./orders { FileDigest }
import ./paperwork
import ./presses { Press }
import ./runs { Run }

pub type Shelf = waiting | proposed

pub type Shelves { waiting: io.Folder, proposed: io.Folder, scratch: io.Folder }

pub fn Shelves.open(studio: Path) -> Shelves {
  Shelves {
    waiting: io.Folder.open_or_create("{studio}/waiting"),
    proposed: io.Folder.open_or_create("{studio}/proposed"),
    scratch: io.Folder.open_or_create("{studio}/.pressruns/scratch"),
  }
}

fn Shelves.folder(self, shelf: Shelf) -> read io.Folder {
  match shelf {
    :waiting => @waiting
    :proposed => @proposed
  }
}

fn Shelves.take_out(self, found: Found, into: io.Folder) {
  shelf = Shelf.from_name(found.folder) else panic("only a run on a shelf is moved")
  @folder(shelf)
      .rename_new(found.name, found.name, into: into) catch io.Error { reason: :missing, .. } {
    fail RunMoved {}
  }
}

pub fn Shelves.move(self, found: Found, to: Shelf) { @take_out(found, @folder(to)) }

// The run stays in the scratch folder until that's cleared.
pub fn Shelves.withdraw(self, found: Found) {
  @scratch.remove_tree(found.name, durable: false)
  @take_out(found, @scratch)
}

// A pass that was cut short may have left a rename that a power cut would still undo.
pub fn Shelves.sync(self) {
  for shelf in Shelf.all { @folder(shelf).sync() }
}

pub fn Shelves.clear_scratch(self) {
  for name in @scratch.list_names() { @scratch.remove_tree(name, durable: false) }
}

// The run gets its own copy of the artwork, so that a client's later edits can't reach it. Fails
// with :changed if a file is no longer the one that was planned.
pub fn Shelves.publish(self, top: io.Folder, press: Press, run: Run, shelf: Shelf) {
  name = paperwork.name(press, run)
  @scratch.remove_tree(name, durable: false)
  @scratch.make_folders(name, durable: false)
  draft = @scratch.subfolder(name)

  var files: List<FileDigest> = [
    write(draft, manifests.ticket_name, paperwork.ticket(press, run)),
    write(draft, manifests.drawing_name, paperwork.drawing(run)),
  ]
  for job in run.jobs {
    for file in job.artwork {
      copied = FileDigest { ..file, name: "{manifests.artwork_name}/{job.name}/{file.name}" }
      copy_artwork(top, "orders/{job.name}/{file.name}", draft, copied)
      files.push(copied)
    }
  }

  _ = write(draft, manifests.file_name, json.encode(Manifest { name, jobs: run.jobs, files }))
  draft.sync_tree()
  @scratch.rename_new(name, name, into: @folder(shelf))
}

fn write(draft: io.Folder, name: Str, text: Str) -> FileDigest {
  draft.save(name, text, durable: false)
  FileDigest { name, sha256: digests.of_bytes(text) }
}

fn copy_artwork(top: io.Folder, source: Str, draft: io.Folder, target: FileDigest) {
  draft.make_folders(target.name.cut_last('/').0, durable: false)
  draft.save_with(target.name, durable: false, add => {
    if digests.read_through(top, source, add) != target.sha256 { fail top.error(source, :changed) }
  })
}
