// A run is printed ink by ink, in lots that each take a day at most.
import ./notes { Quantity }
import ./orders { Order }
import ./paperwork
import ./presses { Press }
import ./runs { Run }

pub const max_lots = 250

// The studio's inks from light to dark. Those that aren't listed follow, alphabetically.
pub type InkOrder { places: Map<Text, Int> }

pub fn InkOrder.new(listed: [Text] = []) -> InkOrder {
  var places = Map<Text, Int>()
  for at, ink in listed { _ = places.get_or_insert(ink, at - listed.size) }
  InkOrder { places }
}

// Inks are sorted by this, and then by name. Only a listed ink's place is negative.
pub fn InkOrder.place(self, ink: Str) -> Int { @places.get(ink) else 0 }

pub data Lot { run: Text, ink: Text, sheets: Quantity }

// What's left to print of a run. `run` is the name on its ticket.
pub data Work { run: Text, jobs: List<Order>, lots: List<Lot> }

spec fn sheets_in(lots: [Lot], ink: Str) -> Int {
  lots.sum(lot => if lot.ink == ink { lot.sheets } else { 0 })
}

// Returns the lots in the order that they're printed, or none if there are too many to book.
pub fn split(
  press: Press,
  ink_order: InkOrder,
  run: Str,
  inks: [Text],
  sheets: Quantity,
) -> List<Lot>? {
  claim (result is none) == (inks.size * sheets.ceil_div(press.sheets_per_day) > 250)

  // Each ink is printed on all of the sheets, and no lot takes more than a day.
  claim if result is some(lots) {
    every ink: Text {
      sheets_in(lots, ink) == inks.count(other => other == ink) * sheets
    }
  }

  claim if result is some(lots) {
    every lot in lots { lot.run == run and lot.sheets <= press.sheets_per_day }
  }

  if inks.size * sheets.ceil_div(press.sheets_per_day) > max_lots { return none }

  var lots = List<Lot>()
  in_order = inks.sorted_by(ink => (ink_order.place(ink), ink[..]))
  for at, ink in in_order {
    invariant every name: Text {
      sheets_in(lots, name) == in_order[..at].count(other => other == name) * sheets
    }

    var left: Int = sheets
    spec earlier = lots
    while left > 0 {
      invariant left >= 0 and every name: Text {
        sheets_in(lots, name)
          == sheets_in(earlier, name) + if name == ink { sheets - left } else { 0 }
      }

      size = min(left, press.sheets_per_day)
      lots.push(Lot { run, ink, sheets: size })
      left -= size
    }
  }

  lots
}

pub fn planned_work(
  press: Press,
  ink_order: InkOrder,
  planned: [Run],
  edit warnings: List<Text>,
) -> List<Work> {
  var work = List<Work>()
  for run in planned {
    name = paperwork.name(press, run)
    if split(press, ink_order, name, run.inks(), run.sheets) is some(lots) {
      work.push(Work { run: name, jobs: run.jobs, lots })
    } else {
      jobs = run.jobs.map(job => job.name).join(", ")
      warnings.push(
        "DIARY.txt leaves out run \"{name}\" of {jobs}, since it has over {max_lots} lots."
      )
    }
  }

  work
}
