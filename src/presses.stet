// What the studio's press can do, and so how long a run takes.
import ./layouts { Sheet }
import ./notes { Quantity }
import ./runs { Run }
import ./workdays { Calendar }

pub type Days = Int where 0 <= it <= 365

pub const day_minutes = 480

pub type Minutes = Int where 0 <= it <= day_minutes

pub data Press {
  sheet: Sheet,
  sheets_per_day: Quantity,
  finishing_days: Days,
  setup_minutes: Minutes,
  wash_minutes: Minutes,
  calendar: Calendar = Calendar.new(),
}

pub fn Press.days_per_ink(self, run: Run) -> Int { run.sheets.ceil_div(@sheets_per_day) }

pub spec fn days_needed(press: Press, run: Run) -> Int {
  run.jobs[0].note.inks.size * run.sheets.ceil_div(press.sheets_per_day) + press.finishing_days
}

// Each ink starts on a new day, since the one before it has to dry.
pub fn Press.days_for(self, run: Run) -> Int {
  claim result == days_needed(self, run)

  run.inks().size * @days_per_ink(run) + @finishing_days
}

pub fn Press.last_day_to_start(self, run: Run) -> Int {
  @calendar.last_start(run.first_due().day_number(), @days_for(run))
}
