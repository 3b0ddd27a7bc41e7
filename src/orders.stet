// An order, as it stood when its folder was read. Two orders are equal only if nothing was edited.
import json { Json }
import time
import ./digests
import ./notes { Field, Note }

// `name` is the file's path below its order's or its run's folder.
pub data FileDigest { name: Text, sha256: Text }

pub FileDigest is Json

// `name` is the folder's name, and is what identifies a job.
pub data Order { name: Text, note: Note, artwork: List<FileDigest> }

pub Order is Json

const empty_digest: Text = digests.of_bytes("")

// Browsers and upload tools give a file such a name until all of it has arrived.
fn FileDigest.is_unfinished(self) -> Bool {
  [".part", ".filepart", ".crdownload"].any(ending => @name.lower_ascii().ends_with(ending))
}

// A revised note often arrives under a name such as "note (1).txt", beside the old one.
fn FileDigest.may_be_note(self) -> Bool {
  not @name.has('/') and @name.lower_ascii().contains(".txt") and notes.mentions(@name, "note")
}

// Says why an order that was read in full still can't be planned.
pub fn Order.flaw(self) -> Text? {
  if @note.hold_error() is some(error) { return error.describe() }
  if @artwork.first_where(file => file.is_unfinished()) is some(file) {
    return "{file.name} is still being written"
  }

  if @artwork.all(file => file.sha256 == empty_digest) {
    return "it has no artwork, only empty files"
  }

  if @artwork.first_where(file => file.may_be_note()) is some(file) {
    return "\"{file.name}\" may be another note, so keep just one note, or rename that file if it's "
      + "artwork"
  }

  if @note.unclear_hold() is some(remark) {
    return "its note says \"{remark}\", which may be a hold, so write a hold as "
      + "\"hold: {Field.hold.example}\", or reword the line"
  }

  ink = try @note.unclear_ink()
  "\"{ink}\" may be more than one ink, so separate inks with commas, and give a mix a plain name"
}

pub spec fn is_on_hold(job: Order, today: time.Date) -> Bool {
  job.note.hold() is some(day) and today < day
}

// Returns the latest of the jobs' holds. All planning goes by this, so it never sees an ended hold.
pub fn on_hold_until(jobs: [Order], today: time.Date) -> time.Date? {
  claim (result is none) == every job in jobs { not is_on_hold(job, today) }
  claim if result is some(latest) {
    (any job in jobs { job.note.hold() == latest }) and every job in jobs {
      if job.note.hold() is some(day) { day <= latest }
    }
  }

  latest = try jobs.filter_map(job => job.note.hold()).max()
  if today < latest { latest } else { none }
}

// The first day, from today on, that none of the jobs is on hold.
pub fn first_free_day(jobs: [Order], today: time.Date) -> time.Date {
  on_hold_until(jobs, today) else today
}

// What was found in an order's folder. `unusable` has the folder's name and what's wrong with it.
pub type Reading = complete(Order) | unusable(name: Text, reason: Text)

pub fn Reading.name(self) -> Str {
  match self {
    :complete(order) => order.name
    :unusable(name, _) => name
  }
}

// A warning about an order starts with its folder's name.
pub spec fn is_about(warning: Str, reading: Reading) -> Bool {
  name = match reading {
    :complete(order) => order.name
    :unusable(name, _) => name
  }

  warning.starts_with("Order \"" + name + "\" ")
}

// Says how `now` differs from `was`, for the printer.
pub fn changes(was: Order, now: Order) -> List<Text> {
  var found = List<Text>()
  for field in Field.all {
    (before, after) = (was.note.describe(field), now.note.describe(field))
    if before != after { found.push("{field.name} was {before} and is now {after}") }
  }

  is_only_hold = was.note.describe(:hold) != now.note.describe(:hold)
    and was.note.without_hold().remarks == now.note.without_hold().remarks
  if was.note.remarks != now.note.remarks and not is_only_hold {
    found.push("the note's other lines changed")
  }

  for file in now.artwork {
    if was.artwork.has(file) { continue }
    is_new = not was.artwork.any(earlier => earlier.name == file.name)
    found.push(if is_new { "{file.name} was added" } else { "{file.name} changed" })
  }

  for file in was.artwork {
    if not now.artwork.any(later => later.name == file.name) {
      found.push("{file.name} was removed")
    }
  }

  found
}
