// The tests in this folder run the real main on a simulated machine, where it's Monday 2027-03-01.
// These are the helpers that they share. A helper's paths start from the studio's folder.
import io
import sim
import server/scenarios { CommandResult, main_host, read_file, run_command, write_file }
import ../main
import ../samples { note_text }

pub const today = "2027-03-01"

pub const full_sheet = "420 x 297 mm"

pub const inked_reason = "its inks will be on the press anyway"

const max_operations = 500
pub const max_idle_operations = 250  // in a pass that has no run to make

pub fn with_studio(settings: [Str] = [], scene: fn()) {
  files = [("studio/orders/.keep", "".bytes), ("studio/printing/.keep", "".bytes)]
  scenarios.run(main.main, autostart: false, settings: settings, files: files, scene)
}

// --- Passes ---

pub fn replan(options: Str = "") { expect run_command("studio --once {options}").exit_code == 0 }

// Makes a pass, and calls `act` just before one of its file operations, after killing the pass if
// `is_killed`. The test runs once for each of the first `operations`. Returns the pass's result and
// that of `act`, which is none if the pass had already ended.
pub fn interrupt_pass<R>(
  operations: Int = max_operations,
  is_killed: Bool = false,
  act: concurrent fn() -> R,
) -> (CommandResult, R?) {
  operation = each(1..=operations)
  (result, acted) = sim.pause_at_file_operation(
    operation,
    1m,
    () => run_command("studio --once"),
    watcher => {
      if is_killed { sim.kill(watcher) }
      act()
    },
  )

  if operation == operations { expect acted is none }  // So no operation was left out.
  (result, acted)
}

// --- What clients and the printer do ---

pub fn drop_order(name: Str, note: Str = note_text()) {
  write_file("studio/orders/{name}/art.pdf", "artwork for {name}")
  write_file("studio/orders/{name}/note.txt", note)
}

// There are 21 cards on a sheet, so 500 take 24 sheets, and 42,000 take a whole day in each ink.
// `lines` are added to the note.
pub fn drop_cards(
  name: Str,
  inks: Str = "black",
  due: Str = "2027-03-19",
  quantity: Int = 500,
  paper: Str = "Cotton 300",
  size: Str = "3.5 x 2 in",
  lines: Str = "",
) {
  drop_order(name, note_text(size, paper, inks, quantity, due) + lines)
}

// Does something in the studio's folder, as a person would.
pub fn by_hand<R: Owned>(act: fn(io.Folder) -> R fails io.Error) -> R {
  main_host().run_function(() => act(io.Folder.open_to_edit("studio")) catch e { panic("{e}") })
}

// Moves a file or a folder to any path, as `mv` does.
pub fn move(path: Str, target: Str) {
  by_hand(top => {
    top.make_folders(target.cut_last('/').0)
    top.rename_new(path, target)
  })
}

pub fn name_of(path: Str) -> Str { path.cut_last('/').1 else path }

// Drags a run or an order into a folder, and returns its new path.
pub fn drag(path: Str, folder: Str) -> Text {
  target = "{folder}/{name_of(path)}"
  move(path, target)
  target
}

// Copies all that's below one folder into another.
pub fn copy_files(from: Str, to: Str) {
  for (name, text) in contents(from) { write_file("studio/{to}/{name}", text) }
}

// --- Studios to start from ---

// Returns the path of a run of ann's and bo's jobs, which the watcher has yet to see in printing/.
pub fn take_a_run() -> Text {
  drop_order("ann")
  drop_order("bo")
  replan()
  drag(runs_in("waiting")[0], "printing")
}

// Returns the path of a run in printing/ that takes a day in black and a day in red.
pub fn take_two_days(job: Str = "ann") -> Text {
  drop_cards(job, inks: "black, red", due: "2027-03-31", quantity: 42_000)
  replan()
  drag(runs_in("waiting").last() else panic("it waits"), "printing")
}

// Leaves a proposed run of ann's job that the next pass has to replace, and returns its path.
pub fn outdated_proposal() -> Text {
  drop_order("ann", note_text(due: "2027-03-03"))
  replan()
  drop_order("bo")
  runs_in("proposed")[0]
}

// --- What the folders have ---

// Each file below a folder, with its contents.
pub fn contents(folder: Str) -> List<(Text, Text)> {
  by_hand(top => {
    files = top.walk(folder, _ => true).filter(entry => entry.stat.kind is :file)
    files.map(entry => (entry.name, top.read_text("{folder}/{entry.name}")))
  })
}

// The paths of the runs in a folder.
pub fn runs_in(folder: Str) -> List<Text> {
  names = by_hand(top => if top.exists(folder) { top.list_names(folder) } else { [] })
  names.filter(name => not name.starts_with(".")).map(name => "{folder}/{name}")
}

// The jobs whose artwork is in each run in a folder, as in "ann+bo cy".
pub fn jobs_in(folder: Str) -> Text {
  runs_in(folder).map(run => by_hand(top => top.list_names("{run}/artwork")).join("+")).join(" ")
}

// A job is named once for each of its runs.
pub fn jobs_among(folders: [Str]) -> List<Text> {
  everywhere = folders.map(folder => jobs_in(folder)).join(" ")
  everywhere.replace("+", " ").words().map(name => Text(name)).sorted()
}

// The jobs that the printer could print or has taken.
pub fn all_jobs() -> List<Text> { jobs_among(["waiting", "proposed", "printing"]) }

// The folders on the shelves that have a note.txt.
pub fn notes_on_shelves() -> List<Text> {
  ["waiting", "proposed"].flat_map(shelf => {
    contents(shelf).filter_map(((name, _)) => {
      name.strip_suffix("/note.txt").map(folder => "{shelf}/{folder}")
    })
  })
}

// --- What the reports say ---

pub fn status() -> Text { read_file("studio/STATUS.txt") else "" }
pub fn diary() -> Text { read_file("studio/DIARY.txt") else "" }
pub fn warnings() -> Text { read_file("studio/WARNINGS.txt") else "" }

// The names of the runs in a section of STATUS.txt.
pub fn listed_under(title: Str) -> List<Text> {
  report = status()
  section = (report.cut_text("\n\n{title}\n").1 else "").cut_text("\n\n").0
  section.lines().filter(line => line.starts_with("  20")).map(line => Text(line.trim()))
}

// Each run that's listed as proposed or waiting is in that folder, and any other has a warning.
pub fn is_status_true() -> Bool {
  is_in = ["Proposed", "Waiting"].all(title => {
    listed_under(title).all(name => {
      ticket = read_file("studio/{title.lower_ascii()}/{name}/ticket.txt") else ""
      ticket.starts_with("Run {name}\n")
    })
  })

  is_in and listed_under("Held up").all(name => warnings().contains("Run \"{name}\" of "))
}

// Leaves the digests out of runs' names.
pub fn without_digests(text: Str) -> Text {
  text.lines()
    .map(line => if line.starts_with("  20") { line.cut_last(' ').0 } else { line })
    .join("\n")
}

// Puts <ann> in place of the name on the ticket of ann's run, and so on.
pub fn by_job(text: Str) -> Text {
  var short = Text(text)
  for run in ["waiting", "proposed", "printing"].flat_map(folder => runs_in(folder)) {
    ticket = read_file("studio/{run}/ticket.txt") else continue
    jobs = by_hand(top => top.list_names("{run}/artwork")).join("+")
    short = short.replace(ticket.cut('\n').0.trim_prefix("Run "), "<{jobs}>")
  }

  short.trim_end()
}

// The diary's lines about late jobs and days, without its lots.
pub fn diary_outline() -> List<Text> {
  diary().lines().filter(line => not line.starts_with(" ")).map(line => Text(line))
}

// --- Warnings to expect ---

pub fn misplaced_warning(run: Str, is_outdated: Bool) -> Text {
  caution = if is_outdated { "Don't print it, since it's out of date. " } else { "" }
  "\"{run}\" is out of place. {caution}Move it back to waiting/."
}

pub fn vanished_warning(job: Str, run: Str) -> Text {
  "Order \"{job}\" may already have been printed, since run \"{name_of(run)}\" has vanished. "
    + "Check before you print it.\n"
}

pub fn dropped_warning(folder: Str) -> Text {
  "\"{folder}\" has a note.txt that isn't part of its run. Move the order back to orders/."
}
