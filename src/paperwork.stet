// What the printer sees of a run: its name, its ticket and a drawing of its sheet. None of it
// depends on today's date, so a run's folder never has to change once it's made.
import codec
import json { Json }
import markup
import printf
import sha256
import unicode
import ./layouts { Piece, Sheet }
import ./lengths { millimeter, millimeters }
import ./notes { Quantity }
import ./orders { Order }
import ./presses { Press }
import ./runs { Run }
import ./workdays

// The settings that go into a run's name. Any change here would rename every planned run.
data Settings { sheet: Sheet, sheets_per_day: Int, finishing_days: Int }

Settings is Json

// The name starts with the last day to start, so that the most urgent run is listed first. It ends
// with a digest of all that the run is made from, so that a revised run has a new name. Runs are
// booked in order of their names, and an ended hold mustn't change that, so holds only add an
// ending.
pub fn name(press: Press, run: Run) -> Text {
  day = workdays.describe(press.last_day_to_start(run))
  inks = for_file_name(run.inks().join("+"))
  title = "{day} {inks} on {for_file_name(run.paper())}"
  if not run.jobs.any(job => job.note.has_hold_line()) {
    return "{title} {digest(press, run.jobs)}"
  }

  without_holds = run.jobs.map(job => Order { ..job, note: job.note.without_hold() })
  "{title} {digest(press, without_holds)}-{digest(press, run.jobs)}"
}

fn digest(press: Press, jobs: List<Order>) -> Text {
  Press { sheet, sheets_per_day, finishing_days, .. } = press
  settings = Settings { sheet, sheets_per_day, finishing_days }
  codec.hex(sha256.sha256(json.encode(settings) + json.encode(jobs))).first_bytes(10)
}

// A client wrote the text, so it may be long or have slashes in it.
fn for_file_name(text: Str) -> Text {
  var safe = ""
  for c in text.first_bytes(60).chars {
    is_plain = unicode.is_letter(c) or c.is_digit() or c is ' ' | '+'
    safe.push_char(if is_plain { c } else { '-' })
  }

  safe
}

// Joins lines that have clients' text in them, so that they're safe to show in a terminal.
pub fn safe_lines(lines: [Text]) -> Text {
  lines.map(line => "{printf.replace_control_chars(line)}\n").join("")
}

pub fn ticket(press: Press, run: Run) -> Text {
  var lines: List<Text> = [
    "Run {name(press, run)}",
    "",
    "Start by  {workdays.describe(press.last_day_to_start(run))}",
    "Paper     {run.paper()}, {run.layout.sheet.size.describe()}",
    "Inks      {run.inks().join(", ")}",
    "Sheets    {run.sheets.with_commas()}, plus spoilage",
  ]

  for at, job in run.jobs {
    up = run.layout.count(at)
    lines.append(["", "{at + 1}. {job.name}", "   {job.note.size.describe()}, due {job.note.due}"])
    if job.note.hold() is some(day) { lines.push("   hold until {day}") }
    lines.push(
      "   {up} on a sheet makes {(up * run.sheets).with_commas()}, "
        + "for an order of {job.note.quantity.with_commas()}"
    )

    for file in job.artwork { lines.push("   artwork/{job.name}/{file.name}") }
    for remark in job.note.without_hold().remarks { lines.push("   > {remark}") }
  }

  safe_lines(lines)
}

// A client's lines are indented, so none can pass for this one.
pub fn sheets_on(ticket: Str) -> Quantity? {
  line = try ticket.lines().first_where(line => line.starts_with("Sheets "))
  notes.parse_quantity(
    (try line.trim().strip_suffix(", plus spoilage")).trim_prefix("Sheets").trim()
  )
}

// Draws the sheet at its true size, with each piece's outline and its job's number on the ticket.
pub fn drawing(run: Run) -> Text {
  size = run.layout.sheet.size
  (width, height) = (millimeters(size.width), millimeters(size.height))
  pieces = run.layout.pieces.map(piece => draw_piece(run, piece))
  image: Html = """
    <svg xmlns="http://www.w3.org/2000/svg" width="{width}mm" height="{height}mm" viewBox="0 0 {width} {height}" font-family="sans-serif" text-anchor="middle">
    <rect width="{width}" height="{height}" fill="white" stroke="gray" stroke-width="0.5"/>
    {pieces}</svg>

    """
  image.xml()
}

const tints: List<Text> = ["#dbe9f6", "#fde3c8", "#d9f0d3", "#f9d9e2", "#e6dff2", "#faf3c4"]

fn draw_piece(run: Run, piece: Piece) -> Html {
  job = run.jobs[piece.job]
  place = piece.place

  // The label turns with the piece, to show which way up the artwork goes.
  angle = if place.width() == job.note.size.width { 0 } else { 90 }
  (x, y) =
    (millimeters((place.left + place.right) / 2), millimeters((place.top + place.bottom) / 2))
  label = "{piece.job + 1}. {unicode.truncate(job.name, 30)}"
  widest_font = job.note.size.width * 3 / 2 / unicode.display_width(label)
  font = min(widest_font, min(job.note.size.height / 3, 8 * millimeter))
  """
    <rect x="{millimeters(place.left)}" y="{millimeters(place.top)}" width="{millimeters(place.width())}" height="{millimeters(place.height())}" fill="{tints[piece.job % tints.size]}" stroke="black" stroke-width="0.2"/>
    <text transform="translate({x} {y}) rotate({angle})" dy="0.35em" font-size="{millimeters(font)}">{label}</text>

    """
}
