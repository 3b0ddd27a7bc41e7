// Replans whenever the studio's folder changes, and as the days go by.
import file_watch { TreeWatch }
import io
import printf
import tasks
import zone { Zone }
import ./digests { Digests }
import ./passes
import ./presses { Press }
import ./reports

// A pass waits for this much quiet, so that an order's files are mostly seen together.
const quiet_time = 500ms

// A long upload doesn't put off a pass for more than this.
const max_delay = 5s

// With no change, a pass still comes this often. That notices a new day, even after a suspend,
// tries again what failed, and finds what other machines wrote to a shared disk.
const idle_interval = 1m

pub type Watcher { studio: Path, press: Press, local: Zone, known: Digests, logged: Set<Text> }

pub fn Watcher.new(studio: Path, press: Press, take local: Zone) -> Watcher {
  Watcher { studio, press, local, known: Digests.new(), logged: Set() }
}

// Returns true if the folder now matches the plan.
pub fn Watcher.replan(edit self) -> Bool {
  today = @local.to_local(Clock.now()).date
  report = passes.replan(@studio, @press, today, edit @known) catch e {
    @report_failure(
      "The runs and STATUS.txt may be out of date, as may DIARY.txt, since planning failed: {e}"
    )
    return false
  }

  @log_new(report.warnings)
  not report.has_failure
}

fn Watcher.report_failure(edit self, take warning: Text) {
  var warnings: List<Text> = [warning]
  reports.save_failure(@studio, warning) catch e {
    warnings.push("WARNINGS.txt can't be written: {e.reason}.")
  }

  @log_new(warnings)
}

// A warning is logged when it first appears, and not at each pass.
fn Watcher.log_new(edit self, warnings: [Text]) {
  for warning in warnings {
    if not @logged.has(warning) {
      io.print_error("warning: {printf.replace_control_chars(warning)}")
    }
  }

  @logged = Set.of(warnings)
}

// Runs until a signal ends it. That needs no cleanup, since a pass can be cut short anywhere.
pub fn Watcher.watch(edit self) {
  // The watch starts first, so that nothing is missed during the first pass.
  var watch = file_watch.watch_tree_filtered(@studio, [], (path, _) => is_unwatched(path))
  while not tasks.is_canceled() {
    _ = @replan()
    if has_change_within(edit watch, idle_interval) {
      deadline = Clock.monotonic() + max_delay
      while Clock.monotonic() < deadline and has_change_within(edit watch, quiet_time) {}
    }
  }
}

// The watcher's own files are left out, and so is done/, which only grows.
fn is_unwatched(path: [u8]) -> Bool {
  path.cut('/').0.utf8()
    is not some("orders" | "waiting" | "proposed" | "printing" | "closed.txt" | "inks.txt")
}

// Fails if the studio's folder has been removed or moved.
fn has_change_within(edit watch: TreeWatch, limit: Duration) -> Bool {
  changes = tasks.limit_waits(
    limit,
    () => watch.next_skipping((path, _) => is_unwatched(path)),
  ) catch e {
    if e.reason is :closed { fail e }

    // The system may have run out of watches, say. The timed passes go on meanwhile.
    io.print_error("warning: changes may be noticed late: {e}")
    _ = tasks.sleep(limit)
    return false
  }

  changes is not none
}
