// What the studio's press can do, and so how long a run takes.
import ./layouts { Sheet }
import ./notes { Quantity }
import ./orders { Order }
import ./runs { Run }
import ./workdays { Calendar, workdays_before }

pub type Days = Int where 0 <= it <= 365

pub const day_minutes = 480

pub type Minutes = Int where 0 <= it <= day_minutes

pub data Press {
  sheet: Sheet,
  sheets_per_day: Quantity,
  finishing_days: Days,
  setup_minutes: Minutes,
  wash_minutes: Minutes,
  calendar: Calendar = Calendar.new(),
}

pub fn Press.days_per_ink(self, run: Run) -> Int { run.sheets.ceil_div(@sheets_per_day) }

pub spec fn days_needed(press: Press, run: Run) -> Int {
  run.jobs[0].note.inks.size * run.sheets.ceil_div(press.sheets_per_day) + press.finishing_days
}

// Each ink starts on a new day, since the one before it has to dry.
pub fn Press.days_for(self, run: Run) -> Int {
  claim result == days_needed(self, run)

  run.inks().size * @days_per_ink(run) + @finishing_days
}

spec fn workdays_left(press: Press, day: Int, job: Order) -> Int {
  workdays_before(press.calendar, job.note.due.day_number()) - workdays_before(press.calendar, day)
}

pub fn Press.last_day_to_start(self, run: Run) -> Int {
  claim workdays.is_workday(@calendar, result)

  // That leaves every job its days, and leaves none to spare for the one that's due first.
  claim every job in run.jobs { workdays_left(self, result, job) >= days_needed(self, run) }
  claim any job in run.jobs { workdays_left(self, result, job) == days_needed(self, run) }

  spec first_due = run.first_due().day_number()
  prove every job in run.jobs {
    workdays_before(@calendar, first_due) <= workdays_before(@calendar, job.note.due.day_number())
  } by {
    workdays.counts_never_fall(@calendar, first_due, job.note.due.day_number())
  }

  @calendar.last_start(run.first_due().day_number(), @days_for(run))
}
