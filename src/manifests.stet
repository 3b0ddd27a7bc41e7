// Each run's folder has a manifest, by which it's known wherever it's dragged and whatever it's
// renamed to.
import io
import json { Json }
import ./digests { Digests }
import ./inbox
import ./orders { FileDigest, Order }

pub const file_name = "run.json"

// `files` has the folder's other files.
pub data Manifest { name: Text, jobs: List<Order>, files: List<FileDigest> }

pub Manifest is Json { is_saved = true }

// Something in one of the folders that hold runs. It has no manifest if it isn't a run.
pub data Found { folder: Text, name: Text, manifest: Manifest? }

// Someone moved a run while the pass was working from where it had been.
pub data RunMoved {}

pub fn Found.path(self) -> Text { "{@folder}/{@name}" }

pub fn survey(top: io.Folder, folder: Str) -> List<Found> {
  names = top.list_names(folder) catch io.Error { reason: :missing, .. } { [] }
  var all = List<Found>()
  for name in names {
    if inbox.is_clutter(name) { continue }
    all.push(Found { folder, name, manifest: read_manifest(top, "{folder}/{name}") })
  }

  all
}

// Other failures, such as the disk's, end the pass, since they may be hiding a frozen run.
fn read_manifest(top: io.Folder, path: Str) -> Manifest? {
  saved = top.read("{path}/{file_name}") catch e {
    if e.reason is not :missing | :not_folder | :is_folder | :not_file | :link | :denied { fail e }
    if top.stat(path) is none { fail RunMoved {} }
    return none
  }

  json.decode_saved<Manifest>(saved) catch json.Error(_) { return none }
}

// Returns a file of the run's that is missing, changed or unreadable. Others may have been added.
pub fn Found.damaged_file(self, top: io.Folder, edit known: Digests) -> Text? {
  manifest = @manifest else return file_name
  for file in manifest.files {
    digest = known.of_file(top, "{@path()}/{file.name}") catch io.Error(_) { return file.name }
    if digest != file.sha256 { return file.name }
  }

  none
}
