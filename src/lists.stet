// The optional files that the studio writes, with one entry a line. Whatever is wrong with one only
// gets a warning.
import io
import time
import unicode
import ./lots { InkOrder }
import ./notes
import ./refusals
import ./workdays { Calendar }

const max_range_days = 366

// Returns each line's entry once, in the file's order. `needs` says what a good line is.
fn read_entries<T: Key + Copy + Owned>(
  top: io.Folder,
  path: Str,
  needs: Str,
  edit warnings: List<Text>,
  parse: fn(Str) -> T?,
) -> List<T> {
  contents = top.read(path) catch e {
    if e.reason is not :missing {
      warnings.push("\"{path}\" is skipped, since it can't be read: {e.reason}.")
    }

    return []
  }

  var entries = Set<T>(), bad_lines = Set<Text>()
  for bytes in (contents.strip_prefix("\u{feff}") else contents[..]).split('\n') {
    text = bytes.utf8_lossy()
    line = unicode.trim(text)
    if line.is_empty() { continue }
    if bytes.utf8() is not none and parse(line) is some(entry) {
      entries.add(entry)
    } else if bad_lines.add(line) {
      warnings.push("The line \"{line}\" of \"{path}\" is skipped, since it isn't {needs}.")
    }
  }

  entries.keys()
}

pub fn read_calendar(top: io.Folder, edit warnings: List<Text>) -> Calendar {
  needs = "a date, or a range of at most {max_range_days} days such as 2027-03-02 to 2027-03-09"
  var closed = Set<Int>()
  for (first, last) in read_entries(top, "closed.txt", needs, edit warnings, parse_range) {
    for day in first..=last { closed.add(day) }
  }

  Calendar.new(closed)
}

// Returns the first and the last day.
fn parse_range(line: Str) -> (Int, Int)? {
  (from, to) = match unicode.words(line) {
    [date] => (date, date)
    [from, word, to] if word.equals_no_case_ascii("to") => (from, to)
    else => return none
  }

  first: Int = (try time.Date.parse(from)).day_number()
  last: Int = (try time.Date.parse(to)).day_number()
  if first <= last < first + max_range_days { (first, last) } else { none }
}

pub fn read_ink_order(top: io.Folder, edit warnings: List<Text>) -> InkOrder {
  InkOrder.new(read_entries(top, "inks.txt", "the name of one ink", edit warnings, parse_ink))
}

fn parse_ink(line: Str) -> Text? {
  ink = try notes.parse_name(line)
  if ink.has(',') or refusals.may_be_several_inks(ink) { none } else { ink }
}

// Returns those of a run's inks that are finished.
pub fn read_printed(
  top: io.Folder,
  run: Str,
  inks: [Text],
  edit warnings: List<Text>,
) -> List<Text> {
  known = Set.of(inks)
  read_entries(top, "{run}/printed.txt", "one of the run's inks", edit warnings, line => {
    ink = try notes.parse_name(line)
    if known.has(ink) { some(ink) } else { none }
  })
}
