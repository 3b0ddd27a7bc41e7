// pressruns STUDIO [OPTIONS]
//
// Watches STUDIO/orders, and gathers the orders into press runs until the printer drags a run into
// STUDIO/printing.
import cli
import io
import system
import zone
import ./layouts { Sheet }
import ./lengths
import ./notes { Quantity }
import ./passes
import ./shelves
import ./presses { Days, Minutes, Press }
import ./watcher { Watcher }

// Gathers print jobs that share paper and ink onto common sheets.
data Options {
  studio: cli.File,                  // the folder that has orders/ and printing/ in it
  once: Bool,                        // plan once and exit, without watching
  sheet: Text = "450x320mm",         // the size of a press sheet
  margin: Text = "10mm",             // the blank edge on each side of a sheet
  gap: Text = "6mm",                 // the space between two pieces
  sheets_per_day: Quantity = 2_000,  // how many sheets the press prints in a day, in one ink
  finishing_days: Days = 1,          // working days for drying and cutting, after the last ink
  setup_minutes: Minutes = 30,       // minutes to set up each lot after a day's first
  wash_minutes: Minutes = 30,        // minutes to wash for each ink after a day's first
}

Options is cli.Cli {
  studio as "STUDIO"
  sheet as "--sheet SIZE"
  margin as "--margin LENGTH"
  gap as "--gap LENGTH"
}

// Runs only reach the shelves, and leave them, under the claims of these functions.
claim never uses shelves.Shelves.publish except [passes.Pass.run]
claim never uses shelves.Shelves.withdraw except [passes.Pass.withdraw_outdated]

const program = "pressruns"

fn Options.press(self) -> Press {
  size = lengths.parse_dimensions(@sheet)
    else fail cli.invalid(program, "--sheet needs a size such as 450x320mm or 18x12in")
  margin = lengths.parse_length(@margin)
    else fail cli.invalid(program, "--margin needs a length such as 10mm or 0.5in")
  gap = lengths.parse_length(@gap)
    else fail cli.invalid(program, "--gap needs a length such as 6mm or 0.25in")
  if margin * 2 >= min(size.width, size.height) {
    fail cli.invalid(program, "--margin leaves nothing of the sheet")
  }

  Press {
    sheet: Sheet { size, margin, gap },
    sheets_per_day: @sheets_per_day,
    finishing_days: @finishing_days,
    setup_minutes: @setup_minutes,
    wash_minutes: @wash_minutes,
  }
}

fn serve(studio: Path, press: Press, local: zone.Zone, is_once: Bool) -> u8 {
  for name in ["orders", "printing"] {
    if io.stat("{studio}/{name}")?.kind != :folder {
      return io.report(2, "pressruns: {studio.display()} needs the folders orders and printing")
    }
  }

  // The system releases the lock however this process ends, so it's never left stale.
  _lock = io.Folder.open_or_create("{studio}/.pressruns")
      .lock(0s) catch io.Error { reason: :busy, .. } {
    return io.report(1, "pressruns: another copy is watching {studio.display()}")
  }

  var planner = Watcher.new(studio, press, local)
  if is_once {
    return if planner.replan() { 0 } else { 1 }
  }

  planner.watch()
  0
}

fn main() -> u8 {
  options = cli.read<Options>(program) catch e { return cli.report(e) }
  press = options.press() catch e { return cli.report(e) }
  local = zone.local(system.time_zone()) catch e { return io.report(2, "pressruns: {e}") }
  serve(options.studio.path(), press, local, options.once) catch e {
    io.report(1, "pressruns: {e}")
  }
}
