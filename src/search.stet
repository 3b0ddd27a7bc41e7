// Searches the studio's folders for runs, while people may be moving them.
import io
import json
import ./digests
import ./findings { Contents, Found, RunMoved }
import ./inbox { note_name }
import ./manifests { Manifest, artwork_name, drawing_name, file_name, ticket_name }
import ./orders { FileDigest }

// The names that a folder had when it was searched. `prefix` is "" or ends with a slash.
data Listing { folder: Text, prefix: Text, names: List<Text> }

// Returns every run below the folders, whatever its depth or its name, since people sort runs into
// folders of their own. What neither is a run nor holds one is returned too, unless it's clutter
// or is inside a run.
pub fn find_runs(top: io.Folder, folders: [Str]) -> List<Found> {
  var all = List<Found>(), listings = List<Listing>()
  for folder in folders {
    names = names_in(top, folder)
    for name in names { all.append(search_entry(top, folder, name, edit listings)) }
    listings.push(Listing { folder, prefix: "", names })
  }

  runs =
    Set.of(all.filter(found => found.is_run() and not found.is_backup()).map(run => run.path()))
  for edit found in all {
    if not found.is_taken() and not found.is_backup() {
      found.contents = contents(top, found, runs)
    }
  }

  // A run may have moved from where the search had yet to look to where it had already been.
  if listings.any(listing => has_gained_a_run(top, listing)) { fail RunMoved {} }
  all
}

// Looks again at a run that has been moved to `folder`, for anything that has been dropped in it or
// taken from it since it was found.
pub fn is_safe_to_delete(top: io.Folder, folder: Str, run: Found) -> Bool {
  var unused = List<Listing>()
  inside = search_entry(top, folder, run.name, edit unused)
  if inside.any(found => found.is_run() and found.name != run.name) { return false }
  now = contents(top, Found { ..run, folder })
  not now.may_have_order() and now.files.has_all(run.contents.files)
}

fn search_entry(
  top: io.Folder,
  folder: Str,
  name: Str,
  edit listings: List<Listing>,
) -> List<Found> {
  path = "{folder}/{name}"
  names = top.list_names(path) catch e {
    if e.reason is :missing { fail RunMoved {} }
    if e.reason is not :not_folder | :link | :denied { fail e }
    found = Found { folder, name, manifest: none, may_hide_run: e.reason is not :not_folder }
    return worth_reporting(found, [])
  }

  manifest = if names.has(file_name) { read_manifest(top, path) } else { none }
  may_hide_run = names.has(file_name) and manifest is none
  found = Found { folder, name, manifest, may_hide_run, has_ticket: names.has(ticket_name) }

  var below = List<Found>()
  for child in names {
    if not [file_name, ticket_name, drawing_name, artwork_name].has(child) {
      below.append(search_entry(top, folder, "{name}/{child}", edit listings))
    } else if not found.is_taken() {
      below.append(dropped_runs(top, found, child, edit listings))
    }
  }

  listings.push(Listing { folder, prefix: "{name}/", names })
  worth_reporting(found, below)
}

// Returns the runs that have been dropped in `part` of a run, such as its artwork. Clients fill
// that, so a manifest that came with the order mustn't be believed.
fn dropped_runs(
  top: io.Folder,
  outer: Found,
  part: Str,
  edit listings: List<Listing>,
) -> List<Found> {
  name = "{outer.name}/{part}"
  path = "{outer.folder}/{name}"
  names = top.list_names(path) catch e {
    if e.reason is :missing { fail RunMoved {} }
    if e.reason is not :not_folder | :link | :denied { fail e }
    return []
  }

  is_run = names.has(file_name)
    and not was_sent(top, outer, "{part}/{file_name}")
    and read_manifest(top, path) is not none
  if is_run { return search_entry(top, outer.folder, name, edit listings) }

  var below = List<Found>()
  for child in names {
    below.append(dropped_runs(top, outer, "{part}/{child}", edit listings))
  }

  listings.push(Listing { folder: outer.folder, prefix: "{name}/", names })
  below
}

fn worth_reporting(take found: Found, take below: List<Found>) -> List<Found> {
  if not found.is_run() and inbox.is_clutter(found.name) { return below }
  if found.may_be_run() or (found.has_ticket and not found.is_taken()) {
    return [found] + below.filter(inner => inner.is_run())
  }

  if below.any(inner => inner.may_be_run()) { below } else { [found] }
}

fn has_gained_a_run(top: io.Folder, listing: Listing) -> Bool {
  Listing { folder, prefix, names } = listing
  now = names_in(top, "{folder}/{prefix}".trim_suffix("/"))
  if now == names { return false }

  var unused = List<Listing>()
  Set.of(now).difference(Set.of(names)).any(name => {
    search_entry(top, folder, "{prefix}{name}", edit unused).any(found => found.is_run())
  })
}

fn names_in(top: io.Folder, path: Str) -> List<Text> {
  top.list_names(path) catch io.Error { reason: :missing, .. } { [] }
}

// A note that's in one of the other `runs` is left to that run.
fn contents(top: io.Folder, run: Found, runs: Set<Text> = Set()) -> Contents {
  path = run.path()
  var held = Contents {}
  entries = top.walk(
    path,
    _ => true,
    (below, e) => {
      if e.reason is not :denied { fail e }
      held.unlisted.push("{below}/")
    },
  ) catch e {
    if e.reason is :missing { fail RunMoved {} }
    if e.reason is not :not_folder | :link | :denied { fail e }
    return Contents { unlisted: if e.reason is :denied { [""] } else { [] } }
  }

  for entry in entries {
    if entry.stat.kind is :file { held.files.add(entry.name) }
    file = "{path}/{entry.name}"
    folder = file.strip_suffix("/{note_name}") else continue
    if entry.stat.kind is :folder or was_sent(top, run, entry.name) { continue }
    if not runs.any(inner => inner.size > path.size and file.starts_with("{inner}/")) {
      held.dropped_orders.push(folder)
    }
  }

  // If the run has just been moved, its files only seemed to be missing or changed.
  if top.stat(path) is none { fail RunMoved {} }
  held
}

// Says whether a file of the run's is just what a client sent. If the run has lost its manifest,
// the client's order is all that there is to go by.
fn was_sent(top: io.Folder, run: Found, file: Str) -> Bool {
  sha256 = digest_of(top, "{run.path()}/{file}") else return false
  if run.manifest is some(manifest) { return manifest.files.has(FileDigest { name: file, sha256 }) }
  in_order = file.strip_prefix("{artwork_name}/") else return false
  in_order.cut('/').1 != note_name and digest_of(top, "orders/{in_order}") == sha256
}

fn digest_of(top: io.Folder, path: Str) -> Text? {
  digests.read_through(top, path, _ => {}) catch e {
    if not is_no_file(e) { fail e }
    return none
  }
}

fn read_manifest(top: io.Folder, path: Str) -> Manifest? {
  saved = top.read("{path}/{file_name}") catch e {
    if not is_no_file(e) { fail e }
    if top.stat(path) is none { fail RunMoved {} }
    return none
  }

  json.decode_saved<Manifest>(saved) catch json.Error(_) { return none }
}

// Other failures, such as the disk's, end the pass, since they may be hiding a frozen run.
fn is_no_file(error: io.Error) -> Bool {
  error.reason is :missing | :not_folder | :is_folder | :not_file | :link | :denied
}
