// What one pass has to tell the studio, and the three files that say it.
import io
import time
import ./offers
import ./orders
import ./paperwork
import ./presses { Press }
import ./runs { Run }
import ./schedule { Decision }
import ./workdays

pub data Entry {
  run: Text,
  jobs: List<Text>,
  sheets: Int,
  last_day: Int,
  decision: Decision,
  on_hold_until: time.Date?,
  is_shelved: Bool = true,  // if it isn't, STATUS.txt lists it under "Held up"
}

pub fn Entry.new(press: Press, today: time.Date, run: Run, name: Str, decision: Decision) -> Entry {
  Entry {
    run: name,
    jobs: run.jobs.map(job => job.name),
    sheets: run.sheets,
    last_day: press.last_day_to_start(run),
    decision,
    on_hold_until: orders.on_hold_until(run.jobs, today),
  }
}

pub data Report {
  today: time.Date,
  printing: List<Text> = [],
  entries: List<Entry> = [],
  diary: List<Text> = [],
  warnings: List<Text> = [],
  has_failure: Bool = false,  // the folders don't match the plan, and a warning says where
}

pub fn Report.add_failure(edit self, warning: Str) {
  @warnings.push(warning)
  @has_failure = true
}

// What has kept a planned run out of its folder.
pub type Obstacle = blocker(path: Text) | failed(folder: Text, reason: Text)

pub fn Report.add_unshelved(edit self, take entry: Entry, obstacle: Obstacle) {
  trouble = match obstacle {
    :blocker(path) => "is held up by \"{path}\""
    :failed(folder, reason) => "can't be put in {folder}/: {reason}"
  }

  @add_failure(entry.warning(trouble, @today))
  @entries.push(Entry { ..entry, is_shelved: false })
}

// This is no failure, since the plan gives the run no folder.
pub fn Report.add_withheld(edit self, take entry: Entry) {
  trouble = "is {entry.reason()}, and the diary can't finish it on time, so it has no folder "
    + "until then. To print it sooner, change its hold line"
  @warnings.push(entry.warning(trouble, @today))
  @entries.push(Entry { ..entry, is_shelved: false })
}

fn Entry.warning(self, trouble: Str, today: time.Date) -> Text {
  "Run \"{@run}\" of {@jobs.join(", ")} {trouble}. {@urgency(today)}"
}

fn Entry.urgency(self, today: time.Date) -> Text {
  day = workdays.describe(@last_day)
  if @last_day < today.day_number() { return "Its last day to start has passed: it was {day}." }
  if @last_day == today.day_number() { return "Its last day to start is today, {day}." }
  "Its last day to start is {day}."
}

fn Entry.reason(self) -> Text {
  if @on_hold_until is some(day) { "{@decision.reason} until {day}" } else { @decision.reason }
}

fn Entry.lines(self) -> List<Text> {
  [
    "  {@run}",
    "    {@sheets.with_noun("sheet", "sheets")} of {@jobs.join(", ")}",
    "    start by {workdays.describe(@last_day)}: {@reason()}",
  ]
}

fn section(title: Str, lines: [Text]) -> List<Text> {
  var all: List<Text> = ["", title]
  if lines.is_empty() { all.push("  nothing") } else { all.extend(lines) }
  all
}

fn Report.status(self) -> Text {
  unshelved = @entries.filter(entry => not entry.is_shelved)
  proposed = @entries.filter(entry => entry.is_shelved and entry.decision.is_proposed)
  waiting = @entries.filter(entry => entry.is_shelved and not entry.decision.is_proposed)

  var lines: List<Text> = ["The plan on {@today}"]
  if not @warnings.is_empty() {
    lines.push("See WARNINGS.txt for {@warnings.size.with_noun("warning", "warnings")}.")
  }

  lines.append(section("Printing", @printing.map(name => "  {name}")))
  lines.append(section("Proposed", proposed.flat_map(entry => entry.lines())))
  lines.append(section("Waiting", waiting.flat_map(entry => entry.lines())))
  if not unshelved.is_empty() {
    lines.append(section("Held up", unshelved.flat_map(entry => entry.lines())))
  }

  paperwork.safe_lines(lines)
}

pub fn Report.save(edit self, studio: Path) {
  // A long diary may not fit on the disk, and that mustn't cost the studio its other warnings.
  save_if_changed("{studio}/DIARY.txt", paperwork.safe_lines(@diary)) catch e {
    @warnings.push("DIARY.txt may be out of date, since it can't be written: {e.reason}.")
  }

  save_warnings(studio, @warnings)
  save_if_changed("{studio}/STATUS.txt", @status())
}

// The file is only there while there's something to warn of, so that it stands out.
fn save_warnings(studio: Path, warnings: [Text]) {
  path: Path = "{studio}/WARNINGS.txt"
  if not warnings.is_empty() {
    save_if_changed(path, paperwork.safe_lines(warnings))
  } else if io.exists(path) {
    io.remove(path)
  }
}

// Adds those of the warnings that the file lacks, without waiting for the pass to end.
pub fn add_warnings(studio: Path, warnings: [Text]) {
  var lines = saved_warnings(studio)
  saved = Set.of(lines)
  for line in paperwork.safe_lines(warnings).lines() {
    if not saved.has(line) { lines.push(line) }
  }

  save_warnings(studio, lines)
  io.sync(studio)
}

// The jobs of vanished runs are still on offer after a pass has failed, so their warnings stay.
pub fn save_failure(studio: Path, warning: Text) {
  losses = saved_warnings(studio).filter(line => offers.is_loss_warning(line))
  save_warnings(studio, [warning] + losses)
}

fn saved_warnings(studio: Path) -> List<Text> {
  read_or_empty("{studio}/WARNINGS.txt").utf8_lossy().lines().map(line => Text(line))
}

fn save_if_changed(path: Path, text: Str) {
  if read_or_empty(path) != text.bytes { io.save(path, text) }
}

fn read_or_empty(path: Path) -> List<u8> {
  io.read(path) catch io.Error { reason: :missing, .. } { [] }
}
