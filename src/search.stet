// Searches the studio's folders for runs, while people may be moving them.
import io
import json
import ./digests
import ./findings { Contents, Found, Offered, RunMoved, Survey }
import ./inbox
import ./manifests { Manifest, artwork_name, drawing_name, file_name, ticket_name }
import ./notes
import ./orders { FileDigest }

// What keeps the search out of a path, without ending it.
type Barrier = not_folder | link | denied

// Each walk of a run goes by this. What's missing was there a moment ago, so it has been moved.
// Other failures, such as the disk's, end the pass, since they may be hiding a frozen run.
fn barrier_from(error: io.Error) -> Barrier {
  match error.reason {
    :not_folder => :not_folder
    :link => :link
    :denied => :denied
    :missing => fail RunMoved {}
    else => fail error
  }
}

// The names that a folder had when it was searched. `prefix` is "" or ends with a slash.
data Listing { folder: Text, prefix: Text, names: List<Text> }

// A search keeps its listings, to tell at its end whether a run was moved behind it.
type Search { top: read io.Folder, listings: List<Listing> = [] }

// Finds every run, whatever its depth or its name, since people sort runs into folders of their
// own. What neither is a run nor has one in it is reported too, unless it's clutter or is in a run.
pub fn find_runs(top: io.Folder) -> Survey {
  var search = Search { top }, all = List<Found>()

  // The folders are read in the order that runs move through them, so a moving run isn't missed.
  for folder in ["waiting", "proposed", "printing", "done"] {
    names = names_in(top, folder)
    for name in names { all.append(search.entry(folder, name)) }
    search.listings.push(Listing { folder, prefix: "", names })
  }

  runs =
    Set.of(all.filter(found => found.is_run() and not found.is_backup()).map(run => run.path()))
  var survey = Survey {}
  for found in take all {
    if found.is_taken() {
      survey.taken.push(found)
    } else if found.is_backup() {
      survey.backups.push(found)
    } else {
      contents = contents_of(top, found, runs)
      survey.offered.push(Offered { found, contents })
    }
  }

  // A run may have moved from where the search had yet to look to where it had already been.
  if search.listings.any(listing => has_gained_a_run(top, listing)) { fail RunMoved {} }
  survey
}

// Looks again at a run that has been moved to `folder`, for anything that has been dropped in it or
// taken from it since it was found.
pub fn is_safe_to_delete(top: io.Folder, folder: Str, run: Offered) -> Bool {
  name = run.found.name
  if runs_at(top, folder, name).any(found => found.name != name) { return false }
  now = contents_of(top, Found { ..run.found, folder })
  not now.may_have_order() and now.files.has_all(run.contents.files)
}

// Returns the runs that are now at one path, or below it.
fn runs_at(top: io.Folder, folder: Str, name: Str) -> List<Found> {
  var search = Search { top }
  search.entry(folder, name).filter(found => found.is_run())
}

// Returns what's worth reporting at one path, or below it.
fn Search.entry(edit self, folder: Str, name: Str) -> List<Found> {
  path = "{folder}/{name}"
  names = @top.list_names(path) catch e {
    may_hide_run = barrier_from(e) is not :not_folder
    return worth_reporting(Found { folder, name, manifest: none, may_hide_run }, [])
  }

  manifest = if names.has(file_name) { read_manifest(@top, path) } else { none }
  may_hide_run = names.has(file_name) and manifest is none
  found = Found { folder, name, manifest, may_hide_run, has_ticket: names.has(ticket_name) }

  var below = List<Found>()
  for child in names {
    if not [file_name, ticket_name, drawing_name, artwork_name].has(child) {
      below.append(@entry(folder, "{name}/{child}"))
    } else if not found.is_taken() {
      below.append(@dropped_runs(found, child))
    }
  }

  @listings.push(Listing { folder, prefix: "{name}/", names })
  worth_reporting(found, below)
}

// Returns the runs that have been dropped in `part` of a run, such as its artwork. Clients fill
// that, so a manifest that came with the order mustn't be believed.
fn Search.dropped_runs(edit self, outer: Found, part: Str) -> List<Found> {
  name = "{outer.name}/{part}"
  path = "{outer.folder}/{name}"
  names = @top.list_names(path) catch e {
    _ = barrier_from(e)  // Whichever it is, it's part of the outer run, so it isn't reported.
    return []
  }

  is_run = names.has(file_name)
    and not was_sent(@top, outer, "{part}/{file_name}")
    and read_manifest(@top, path) is not none
  if is_run { return @entry(outer.folder, name) }

  var below = List<Found>()
  for child in names { below.append(@dropped_runs(outer, "{part}/{child}")) }
  @listings.push(Listing { folder: outer.folder, prefix: "{name}/", names })
  below
}

// Chooses between an entry and what was found below it.
fn worth_reporting(take found: Found, take below: List<Found>) -> List<Found> {
  // Nobody needs to be told of clutter, but a run counts under any name, and inside any folder.
  if not found.is_run() and inbox.is_clutter(found.name) { return below }

  // What's inside a run goes with it, unless it's another run. On a shelf, a ticket is enough to
  // mark a run that has lost its manifest.
  if found.may_be_run() or (found.has_ticket and not found.is_taken()) {
    return [found] + below.filter(inner => inner.is_run())
  }

  // A folder that runs are filed in is no fault. Any other is reported once, and not file by file.
  if below.any(inner => inner.may_be_run()) { below } else { [found] }
}

fn has_gained_a_run(top: io.Folder, listing: Listing) -> Bool {
  Listing { folder, prefix, names } = listing
  now = names_in(top, "{folder}/{prefix}".trim_suffix("/"))
  if now == names { return false }

  gained = Set.of(now).difference(Set.of(names))
  gained.any(name => not runs_at(top, folder, "{prefix}{name}").is_empty())
}

fn names_in(top: io.Folder, path: Str) -> List<Text> {
  top.list_names(path) catch io.Error { reason: :missing, .. } { [] }
}

// A note that's in one of the other `runs` is left to that run.
fn contents_of(top: io.Folder, run: Found, runs: Set<Text> = Set()) -> Contents {
  path = run.path()
  var contents = Contents {}
  entries = top.walk(
    path,
    _ => true,
    (below, e) => {
      if e.reason is not :denied { fail e }
      contents.unlisted.push("{below}/")
    },
  ) catch e {
    return Contents { unlisted: if barrier_from(e) is :denied { [""] } else { [] } }
  }

  for entry in entries {
    if entry.stat.kind is :file { contents.files.add(entry.name) }
    file = "{path}/{entry.name}"
    folder = file.strip_suffix("/{notes.file_name}") else continue
    if entry.stat.kind is :folder or was_sent(top, run, entry.name) { continue }
    if not runs.any(inner => inner.size > path.size and file.starts_with("{inner}/")) {
      contents.dropped_orders.push(folder)
    }
  }

  // If the run has just been moved, its files only seemed to be missing or changed.
  if top.stat(path) is none { fail RunMoved {} }
  contents
}

// Says whether a file of the run's is just what a client sent. If the run has lost its manifest,
// the client's order is all that there is to go by.
fn was_sent(top: io.Folder, run: Found, file: Str) -> Bool {
  sha256 = digest_of(top, "{run.path()}/{file}") else return false
  if run.manifest is some(manifest) { return manifest.files.has(FileDigest { name: file, sha256 }) }
  in_order = file.strip_prefix("{artwork_name}/") else return false
  in_order.cut('/').1 != notes.file_name and digest_of(top, "orders/{in_order}") == sha256
}

fn digest_of(top: io.Folder, path: Str) -> Text? {
  digests.read_through(top, path, _ => {}) catch e {
    if not is_no_file(e) { fail e }
    return none
  }
}

fn read_manifest(top: io.Folder, path: Str) -> Manifest? {
  saved = top.read("{path}/{file_name}") catch e {
    if not is_no_file(e) { fail e }
    if top.stat(path) is none { fail RunMoved {} }
    return none
  }

  json.decode_saved<Manifest>(saved) catch json.Error(_) { return none }
}

// The failures that reading a file may pass over. As with a folder, any other ends the pass.
fn is_no_file(error: io.Error) -> Bool {
  error.reason is :missing | :not_folder | :is_folder | :not_file | :link | :denied
}
