// Sheets and orders for the other tests.
import time
import ./layouts { Sheet }
import ./lengths
import ./notes
import ./orders { FileDigest, Order }

pub fn sra3() -> Sheet {
  size = lengths.parse_dimensions("450 x 320 mm") else panic("that's a size")
  Sheet { size, margin: 10_000, gap: 6_000 }
}

pub fn date(text: Str) -> time.Date { time.Date.parse(text) else panic("that's a date") }

pub fn note_text(
  size: Str = "85 x 55 mm",
  paper: Str = "cotton",
  inks: Str = "black",
  quantity: Int = 500,
  due: Str = "2027-03-19",
) -> Text {
  "size: {size}\npaper: {paper}\ninks: {inks}\nquantity: {quantity}\ndue: {due}\n"
}

pub fn order(name: Str, note: Str = note_text()) -> Order {
  Order {
    name,
    note: notes.parse(note) catch e { panic("{e.describe()}") },
    artwork: [FileDigest { name: "art.pdf", sha256: "the digest of {name}" }],
  }
}
