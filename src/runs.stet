// A run is one layout, printed on a number of sheets, which is shared by one or more jobs.
import time
import ./layouts { Demand, Layout, Sheet }
import ./notes { Inks, Quantity }
import ./orders { Order }

pub type Run {
  pub readonly jobs: List<Order>,
  pub readonly layout: Layout,
  pub readonly sheets: Quantity,
}
  claim @jobs.size >= 1
  // Every job gets the paper, inks and size that it asked for, and at least its quantity.
  claim every job in @jobs {
    job.note.paper == @jobs[0].note.paper and job.note.inks == @jobs[0].note.inks
  }
  claim every piece in @layout.pieces {
    piece.job < @jobs.size and layouts.has_size(piece.place, @jobs[piece.job].note.size)
  }
  claim every at, job in @jobs { @layout.count(at) * @sheets >= job.note.quantity }

pub fn Run.paper(self) -> Str { @jobs[0].note.paper }
pub fn Run.inks(self) -> read Inks { @jobs[0].note.inks }

pub fn Run.first_due(self) -> time.Date {
  @jobs.min_by(job => job.note.due)?.note.due else panic("a run has a job")
}

fn with_sheets(sheet: Sheet, jobs: [Order], sheets: Quantity) -> Run? {
  claim if result is some(run) {
    run.jobs == jobs and run.sheets == sheets and run.layout.sheet == sheet
  }

  first = try jobs.first()
  if jobs.any(job => job.note.paper != first.note.paper or job.note.inks != first.note.inks) {
    return none
  }

  demands = jobs.map(job => {
    Demand { size: job.note.size, pieces: job.note.quantity.ceil_div(sheets) }
  })

  Run { jobs, layout: try layouts.arrange(sheet, demands), sheets }
}

// Returns a run of these jobs that uses as few sheets as it can find a layout for. It's none if
// they differ in paper or inks, or don't fit in `max_sheets`.
pub fn fit(sheet: Sheet, take jobs: List<Order>, max_sheets: Quantity) -> Run? {
  claim if result is some(run) {
    is_permutation(run.jobs, old jobs) and run.sheets <= max_sheets and run.layout.sheet == sheet
  }

  claim if (old jobs) is [job] and job.note.quantity <= max_sheets {
    (result is not none) == layouts.fits_on(sheet, job.note.size)
  }

  jobs.sort_by(job => (-job.note.size.area(), job.name[..]))
  var best = try with_sheets(sheet, jobs, max_sheets), too_few = 0
  while best.sheets - too_few > 1 {
    sheets = (too_few + best.sheets) / 2
    if with_sheets(sheet, jobs, sheets) is some(run) { best = run } else { too_few = sheets }
  }

  best
}

// Returns the job's run if it shared with no other, or none if its piece is too large.
pub fn alone(sheet: Sheet, job: Order) -> Run? {
  claim if result is some(run) { run.jobs == [job] and run.layout.sheet == sheet }
  claim (result is not none) == layouts.fits_on(sheet, job.note.size)

  fit(sheet, [job], job.note.quantity)
}

// A run is full if it couldn't take another job as small as its smallest, even with just one piece
// of each on a sheet.
pub fn Run.is_full(self) -> Bool {
  var demands = @jobs.map(job => Demand { size: job.note.size, pieces: 1 })
  demands[demands.size - 1].pieces = 2
  layouts.arrange(@layout.sheet, demands) is none
}
