// Sheets and orders for the other tests.
import time
import ./layouts { Sheet }
import ./lengths
import ./notes
import ./orders { FileDigest, Order }
import ./presses { Press }
import ./refusals { Refusal }
import ./runs { Run }

pub fn sra3() -> Sheet {
  size = lengths.parse_dimensions("450 x 320 mm") else panic("that's a size")
  Sheet { size, margin: 10_000, gap: 6_000 }
}

pub fn date(text: Str) -> time.Date { time.Date.parse(text) else panic("that's a date") }

pub fn note_text(
  size: Str = "85 x 55 mm",
  paper: Str = "cotton",
  inks: Str = "black",
  quantity: Int = 500,
  due: Str = "2027-03-19",
) -> Text {
  "size: {size}\npaper: {paper}\ninks: {inks}\nquantity: {quantity}\ndue: {due}\n"
}

pub fn order(name: Str, note: Str = note_text()) -> Order {
  Order {
    name,
    note: notes.parse(note) catch e { panic("{Refusal.wrong_note(e).describe()}") },
    artwork: [FileDigest { name: "art.pdf", sha256: "the digest of {name}" }],
  }
}

pub fn press() -> Press {
  Press {
    sheet: sra3(),
    sheets_per_day: 2_000,
    finishing_days: 1,
    setup_minutes: 30,
    wash_minutes: 30,
  }
}

pub fn run_of(note: Str) -> Run {
  runs.alone(sra3(), order("job", note)) else panic("the piece fits")
}
