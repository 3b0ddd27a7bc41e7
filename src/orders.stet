// An order, as it stood when its folder was read. Two orders are equal only if nothing was edited.
import json { Json }
import time
import ./notes { Field, Note }

// `name` is the file's path below its order's or its run's folder.
pub data FileDigest { name: Text, sha256: Text }

pub FileDigest is Json

// `name` is the folder's name, and is what identifies a job.
pub data Order { name: Text, note: Note, artwork: List<FileDigest> }

pub Order is Json

pub spec fn is_on_hold(job: Order, today: time.Date) -> Bool {
  job.note.hold() is some(day) and today < day
}

// Returns the latest of the jobs' holds. All planning goes by this, so it never sees an ended hold.
pub fn on_hold_until(jobs: [Order], today: time.Date) -> time.Date? {
  claim (result is none) == every job in jobs { not is_on_hold(job, today) }
  claim if result is some(latest) {
    (any job in jobs { job.note.hold() == latest }) and every job in jobs {
      if job.note.hold() is some(day) { day <= latest }
    }
  }

  latest = try jobs.filter_map(job => job.note.hold()).max()
  if today < latest { latest } else { none }
}

// The first day, from today on, that none of the jobs is on hold.
pub fn first_free_day(jobs: [Order], today: time.Date) -> time.Date {
  on_hold_until(jobs, today) else today
}

// What was found in an order's folder. `unusable` has the folder's name and what's wrong with it.
pub type Reading = complete(Order) | unusable(name: Text, reason: Text)

pub fn Reading.name(self) -> Str {
  match self {
    :complete(order) => order.name
    :unusable(name, _) => name
  }
}

// A warning about an order starts with its folder's name.
pub spec fn is_about(warning: Str, reading: Reading) -> Bool {
  name = match reading {
    :complete(order) => order.name
    :unusable(name, _) => name
  }

  warning.starts_with("Order \"" + name + "\" ")
}

// Says how `now` differs from `was`, for the printer.
pub fn changes(was: Order, now: Order) -> List<Text> {
  var found = List<Text>()
  for field in Field.all {
    (before, after) = (was.note.describe(field), now.note.describe(field))
    if before != after { found.push("{field.name} was {before} and is now {after}") }
  }

  is_only_hold = was.note.describe(:hold) != now.note.describe(:hold)
    and was.note.without_hold().remarks == now.note.without_hold().remarks
  if was.note.remarks != now.note.remarks and not is_only_hold {
    found.push("the note's other lines changed")
  }

  for file in now.artwork {
    if was.artwork.has(file) { continue }
    is_new = not was.artwork.any(earlier => earlier.name == file.name)
    found.push(if is_new { "{file.name} was added" } else { "{file.name} changed" })
  }

  for file in was.artwork {
    if not now.artwork.any(later => later.name == file.name) {
      found.push("{file.name} was removed")
    }
  }

  found
}
