// Each run's folder has a manifest, by which it's known wherever it's dragged and whatever it's
// renamed to.
import io
import json { Json }
import ./digests { Digests }
import ./inbox
import ./orders { FileDigest, Order }

pub const file_name = "run.json"

// `files` has the folder's other files.
pub data Manifest { name: Text, jobs: List<Order>, files: List<FileDigest> }

pub Manifest is Json { is_saved = true }

// So the orders that are frozen are those that the run was made from.
claim every manifest: Manifest {
  json.decode_saved<Manifest>(json.encode(manifest)) == manifest
}

// The rest of a run's folder.
pub const ticket_name = "ticket.txt"
pub const drawing_name = "sheet.svg"
pub const artwork_name = "artwork"

// Something in one of the folders that hold runs. `name` is its path below that folder. It has no
// manifest if it isn't a run, or can't be read.
pub data Found {
  folder: Text,
  name: Text,
  manifest: Manifest?,
  may_hide_run: Bool = false,  // it's a link, it can't be listed, or its manifest can't be read
  has_ticket: Bool = false,
}

// Someone moved a run while the pass was working from where it had been.
pub data RunMoved {}

pub fn Found.path(self) -> Text { "{@folder}/{@name}" }

pub fn Found.is_run(self) -> Bool { @manifest is not none }

fn Found.may_be_run(self) -> Bool { @is_run() or @may_hide_run }

pub fn Found.is_nested(self) -> Bool { @name.has('/') }

// Backup tools keep old runs in hidden folders, where the printer won't take them for current ones.
pub fn Found.is_backup(self) -> Bool { @is_nested() and inbox.is_clutter(@name.cut_last('/').0) }

// The run that this is a copy of. One that has only lost its manifest is still known by its name.
pub fn Found.run_name(self) -> Str? {
  if @is_backup() { return none }
  if @manifest is some(manifest) { return manifest.name }
  if @has_ticket { @name } else { none }
}

pub fn Found.holds(self, inner: Found) -> Bool {
  @folder == inner.folder and inner.name.strip_prefix(@name)?.starts_with("/") == true
}

// The names that a folder had when it was searched. `prefix` is "" or ends with a slash.
data Listing { folder: Text, prefix: Text, names: List<Text> }

// Returns every run below the folders, whatever its depth or its name, since people sort runs into
// folders of their own. What neither is a run nor holds one is returned too, unless it's clutter
// or is inside a run.
pub fn search(top: io.Folder, folders: [Str]) -> List<Found> {
  var all = List<Found>(), listings = List<Listing>()
  for folder in folders {
    names = names_in(top, folder)
    for name in names { all.append(search_entry(top, folder, name, edit listings)) }
    listings.push(Listing { folder, prefix: "", names })
  }

  // A run may have moved from where the search had yet to look to where it had already been.
  if listings.any(listing => has_gained_a_run(top, listing)) { fail RunMoved {} }
  all
}

fn names_in(top: io.Folder, path: Str) -> List<Text> {
  top.list_names(path) catch io.Error { reason: :missing, .. } { [] }
}

fn has_gained_a_run(top: io.Folder, listing: Listing) -> Bool {
  Listing { folder, prefix, names } = listing
  now = names_in(top, "{folder}/{prefix}".trim_suffix("/"))
  if now == names { return false }

  var unused = List<Listing>()
  Set.of(now).difference(Set.of(names)).any(name => {
    search_entry(top, folder, "{prefix}{name}", edit unused).any(found => found.is_run())
  })
}

fn search_entry(
  top: io.Folder,
  folder: Str,
  name: Str,
  edit listings: List<Listing>,
) -> List<Found> {
  path = "{folder}/{name}"
  names = top.list_names(path) catch e {
    if e.reason is :missing { fail RunMoved {} }
    if e.reason is not :not_folder | :link | :denied { fail e }
    found = Found { folder, name, manifest: none, may_hide_run: e.reason is not :not_folder }
    return worth_reporting(found, [])
  }

  var below = List<Found>()
  for child in names {
    // Clients fill the artwork, so a manifest in there mustn't be believed.
    if [file_name, ticket_name, drawing_name, artwork_name].has(child) { continue }
    below.append(search_entry(top, folder, "{name}/{child}", edit listings))
  }

  manifest = if names.has(file_name) { read_manifest(top, path) } else { none }
  may_hide_run = names.has(file_name) and manifest is none
  listings.push(Listing { folder, prefix: "{name}/", names })
  has_ticket = names.has(ticket_name)
  worth_reporting(Found { folder, name, manifest, may_hide_run, has_ticket }, below)
}

fn worth_reporting(take found: Found, take below: List<Found>) -> List<Found> {
  if not found.is_run() and inbox.is_clutter(found.name) { return below }
  if found.may_be_run() { return [found] + below.filter(inner => inner.is_run()) }
  if below.any(inner => inner.may_be_run()) { below } else { [found] }
}

// Other failures, such as the disk's, end the pass, since they may be hiding a frozen run.
fn read_manifest(top: io.Folder, path: Str) -> Manifest? {
  saved = top.read("{path}/{file_name}") catch e {
    if e.reason is not :missing | :not_folder | :is_folder | :not_file | :link | :denied { fail e }
    if top.stat(path) is none { fail RunMoved {} }
    return none
  }

  json.decode_saved<Manifest>(saved) catch json.Error(_) { return none }
}

// Returns a file of the run's that is missing, changed or unreadable. Others may have been added.
pub fn Found.damaged_file(self, top: io.Folder, edit known: Digests) -> Text? {
  manifest = @manifest else return file_name
  for file in manifest.files {
    digest = known.of_file(top, "{@path()}/{file.name}") catch io.Error(_) { return file.name }
    if digest != file.sha256 { return file.name }
  }

  none
}
