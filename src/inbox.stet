// Reads the folders in orders/. Clients fill them, so no link is followed, and whatever is wrong
// with one order is reported for that order alone.
import io
import ./digests { Digests }
import ./notes
import ./orders { FileDigest, Order, Reading }
import ./refusals { Refusal }

// Editors and file managers leave these beside people's files.
pub fn is_clutter(path: Str) -> Bool {
  path.split('/').any(name => {
    name.starts_with(".") or name.ends_with("~") or name is "Thumbs.db" | "desktop.ini"
  })
}

pub fn read_all(inbox: io.Folder, edit known: Digests) -> List<Reading> {
  // Each name in the folder gets one reading, whatever is wrong with it, unless it's clutter.
  claim if succeeds {
    any io.Folder.list_names(_, _) returned names {
      result.map(reading => reading.name()) == names.filter(name => not is_clutter(name))
    }
  }

  var readings = List<Reading>()
  listed = inbox.list_names()
  for at, name in listed {
    invariant readings.map(done => done.name()) == listed[..at].filter(done => not is_clutter(done))

    if is_clutter(name) { continue }
    reading = Reading.complete(read_order(inbox, name, edit known)) catch e {
      refusal: Refusal = match e {
        Refusal(given) => given
        notes.NoteError(error) => :wrong_note(error)
        io.Error(error) => :unreadable(error.unquoted())
      }

      Reading.unusable(name, refusal.describe())
    }

    readings.push(reading)
  }

  readings
}

// A note in a subfolder may be a second order, which would never be printed.
pub fn warnings(readings: [Reading]) -> List<Text> {
  var found = List<Text>()
  for reading in readings {
    :complete(order) = reading else continue
    for file in order.artwork {
      if not file.name.ends_with("/{notes.file_name}") { continue }
      found.push(
        "Order \"{order.name}\" has another note in it, {file.name}, which is taken for artwork. "
          + "If that's an order, move its folder to orders/. If not, rename that file."
      )
    }
  }

  found
}

// This only refuses what can't be read as an order. refusals.stet has the later checks.
fn read_order(inbox: io.Folder, name: Str, edit known: Digests) -> Order {
  claim if succeeds { result.name == name }

  if inbox.stat(name)?.kind != :folder { fail Refusal.not_a_folder }
  folder = inbox.subfolder(name)
  files = finished_files(folder)
  if not files.has(notes.file_name) { fail Refusal.no_note }
  note = notes.parse(folder.read_text(notes.file_name))

  var artwork = List<FileDigest>()
  for file in files {
    if file != notes.file_name {
      artwork.push(FileDigest { name: file, sha256: known.of_file(folder, file) })
    }
  }

  if artwork.is_empty() { fail Refusal.no_artwork }
  Order { name, note, artwork }
}

// Fails if a file is open for writing, so that half of an upload never gets into a run.
fn finished_files(folder: io.Folder) -> List<Text> {
  var files = List<Text>()
  for entry in folder.walk(enter: below => not is_clutter(below)) {
    if is_clutter(entry.name) or entry.stat.kind is :folder { continue }
    if entry.stat.kind is not :file { fail Refusal.not_a_file(entry.name) }
    if folder.is_open_for_writing(entry.name) == true { fail Refusal.being_written(entry.name) }
    files.push(entry.name)
  }

  files
}
