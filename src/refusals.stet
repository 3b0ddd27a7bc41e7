// Every reason for which an order can't be planned, and its wording. An order is only told the
// first that applies, and there are three stages:
//
// 1. inbox.read_order refuses a folder that can't be read as an order.
// 2. `flaw_in` refuses an order that was read in full, but is unfinished or may be misunderstood.
// 3. intake.plan_open_orders refuses one whose piece is too large for the sheet.
//
// Between the first two, frozen.Record.judge sets aside the frozen jobs and their copies. A job may
// have been frozen before one of the flaws was looked for, and refusing its order in stage 1 would
// make it seem to have been edited. So a new rule about what an order says belongs in stage 2.
import unicode
import ./digests
import ./lengths { Dimensions }
import ./notes { Field, NoteError }
import ./orders { FileDigest, Order }

pub type Refusal =
  | not_a_folder
  | not_a_file(name: Text)
  | being_written(name: Text)
  | unreadable(error: Text)
  | no_note
  | wrong_note(NoteError)
  | no_artwork
  | only_empty_files
  | second_note(name: Text)
  | unclear_hold(remark: Text)
  | unclear_ink(ink: Text)
  | too_large(piece: Dimensions, sheet: Dimensions)

pub fn Refusal.describe(self) -> Text {
  match self {
    :not_a_folder => "it isn't a folder"
    :not_a_file(name) => "{name} isn't an ordinary file"
    :being_written(name) => "{name} is still being written"
    :unreadable(error) => error
    :no_note => "it has no {notes.file_name}"
    :wrong_note(:missing(field)) => "its note has no \"{field.name}:\" line"
    :wrong_note(:repeated(field)) => "its note has more than one \"{field.name}:\" line"
    :wrong_note(:unreadable(field, value)) =>
      "its note says \"{field.name}: {value}\", where it needs something like {field.example}"
    :no_artwork => "it has no artwork"
    :only_empty_files => "it has no artwork, only empty files"
    :second_note(name) =>
      "\"{name}\" may be another note, so keep just one note, or rename that file if it's artwork"
    :unclear_hold(remark) => "its note says \"{remark}\", which may be a hold, so write a hold as "
      + "\"hold: {Field.hold.example}\", or reword the line"
    :unclear_ink(ink) => "\"{ink}\" may be more than one ink, so separate inks with commas, and give a mix a plain name"
    :too_large(piece, sheet) =>
      "{piece.describe()} doesn't fit inside the margins of a {sheet.describe()} sheet"
  }
}

// `reason` is what `describe` gave.
pub fn warning(order_name: Str, reason: Str) -> Text {
  claim result.starts_with("Order \"" + order_name + "\" ")

  "Order \"{order_name}\" can't be planned: {reason}."
}

const empty_digest: Text = digests.of_bytes("")

pub fn flaw_in(order: Order) -> Refusal? {
  Order { note, artwork, .. } = order
  if note.hold_error() is some(error) { return :wrong_note(error) }
  if artwork.first_where(is_unfinished) is some(file) { return :being_written(file.name) }
  if artwork.all(file => file.sha256 == empty_digest) { return :only_empty_files }
  if artwork.first_where(may_be_note) is some(file) { return :second_note(file.name) }
  if note.remarks.first_where(line => may_be_hold(line)) is some(remark) {
    return :unclear_hold(remark)
  }

  :unclear_ink(try note.inks.first_where(ink => may_be_several_inks(ink)))
}

// Browsers and upload tools give a file such a name until all of it has arrived.
fn is_unfinished(file: FileDigest) -> Bool {
  [".part", ".filepart", ".crdownload"].any(ending => file.name.lower_ascii().ends_with(ending))
}

// A revised note often arrives under a name such as "note (1).txt", beside the old one.
fn may_be_note(file: FileDigest) -> Bool {
  not file.name.has('/')
    and file.name.lower_ascii().contains(".txt")
    and mentions(file.name, "note")
}

// A wrong guess at such a remark could get the job printed too soon.
fn may_be_hold(remark: Str) -> Bool { mentions(remark, "hold") and not notes.is_hold_line(remark) }

// Each ink takes a day, so a wrong guess could make the job late. `ink` is as `notes.parse_name`
// spells it. Unlike in `mentions`, a digit is part of a word: "and2" reads as an ink's code, and
// not as a word between two inks.
pub fn may_be_several_inks(ink: Str) -> Bool {
  ink.chars.any(c => c is '&' | '+' | '/' | ';')
    or has_word(ink, "and", c => unicode.is_letter(c) or c.is_digit())
}

// Says whether the text has the word, in any case and with no letter on either side. A digit ends
// the word, since people put a number or a date right after one, as in "note2.txt".
fn mentions(text: Str, word: Str) -> Bool {
  lower = text.lower_ascii()
  lower.contains(word) and has_word(unicode.nfc(lower), word, c => unicode.is_letter(c))
}

fn has_word(text: Str, word: Str, is_in_word: fn(Char) -> Bool) -> Bool {
  var spaced = ""
  for c in text.chars {
    spaced.push_char(if is_in_word(c) { c } else { ' ' })
  }

  spaced.words().has(word)
}
