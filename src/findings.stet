// What the search finds in the four folders that runs go through.
import io
import ./digests { Digests }
import ./inbox
import ./manifests { Manifest }

// Someone moved a run while the pass was working from where it had been.
pub data RunMoved {}

// Something in one of the four folders. `name` is its path below that folder. It has no manifest
// if it isn't a run, or can't be read.
pub data Found {
  folder: Text,
  name: Text,
  manifest: Manifest?,
  may_hide_run: Bool = false,  // it's a link, it can't be listed, or its manifest can't be read
  has_ticket: Bool = false,
}

pub fn Found.path(self) -> Text { "{@folder}/{@name}" }

pub fn Found.is_run(self) -> Bool { @manifest is not none }

pub fn Found.may_be_run(self) -> Bool { @is_run() or @may_hide_run }

pub fn Found.is_taken(self) -> Bool { @folder is "printing" | "done" }

pub fn Found.is_nested(self) -> Bool { @name.has('/') }

// Backup tools keep old runs in hidden folders, where the printer won't take them for current ones.
pub fn Found.is_backup(self) -> Bool { @is_nested() and inbox.is_clutter(@name.cut_last('/').0) }

pub fn Found.contains(self, inner: Found) -> Bool {
  @folder == inner.folder and inner.name.strip_prefix(@name)?.starts_with("/") == true
}

// Returns a file of the run's that is missing, changed or unreadable. Others may have been added.
pub fn Found.damaged_file(self, top: io.Folder, edit known: Digests) -> Text? {
  manifest = @manifest else return manifests.file_name
  for file in manifest.files {
    digest = known.of_file(top, "{@path()}/{file.name}") catch io.Error(_) { return file.name }
    if digest != file.sha256 { return file.name }
  }

  none
}

// What a run has in it, at any depth.
pub data Contents {
  files: Set<Text> = Set(),         // their paths below the run
  unlisted: List<Text> = [],        // the prefix of each folder that can't be listed
  dropped_orders: List<Text> = [],  // the whole path of each folder with a stray note
}

pub fn Contents.may_have_order(self) -> Bool {
  not @dropped_orders.is_empty() or not @unlisted.is_empty()
}

pub fn Contents.lacks(self, file: Str) -> Bool {
  not @files.has(file) and not @unlisted.any(prefix => file.starts_with(prefix))
}

// Something on a shelf, which is waiting/ or proposed/. Only these are looked through, since only
// they can be withdrawn or vanish.
pub data Offered { found: Found, contents: Contents }

// The run that this is a copy of. One that has only lost its manifest is still known by its name.
pub fn Offered.run_name(self) -> Str? {
  if @found.manifest is some(manifest) { return manifest.name }
  if @found.has_ticket { @found.name } else { none }
}

// All that a search has found.
pub data Survey {
  offered: List<Offered> = [],
  backups: List<Found> = [],  // runs in hidden folders of the shelves, which aren't on offer
  taken: List<Found> = [],    // what's in printing/ and done/
}

// What isn't directly on its shelf, and so may be inside a run.
pub fn Survey.nested(self) -> List<Found> {
  @offered.filter(run => run.found.is_nested()).map(run => run.found) + @backups
}
