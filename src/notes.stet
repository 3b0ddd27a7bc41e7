// The note in an order folder, which has a line such as "paper: Cotton 300" for each of its fields.
import json { Json }
import time
import unicode
import ./lengths { Dimensions }

pub const file_name = "note.txt"

pub type Quantity = Int where 1 <= it <= 1_000_000_000
pub type Inks = List<Text> where it.size >= 1

// `paper` and `inks` are in one spelling, and `inks` is sorted, so that `==` compares them.
// A hold line stays in `remarks`, and is read from there. That's where it is in jobs that were
// frozen before there were holds, whose orders would otherwise seem to have been edited.
pub data Note {
  size: Dimensions,
  paper: Text,
  inks: Inks,
  quantity: Quantity,
  due: time.Date,
  remarks: List<Text> = [],  // the note's other lines
}

pub Note is Json

pub table Field | example: Str {
  size          | "85 x 55 mm or 3.5 x 2 in, with no side under 10 mm"
  paper         | "Cotton 300"
  inks          | "black, warm red"
  quantity      | "500"
  due           | "2027-03-19"
  hold          | "2027-03-10"
}

pub fn Note.describe(self, field: Field) -> Text {
  match field {
    :size => @size.describe()
    :paper => @paper
    :inks => @inks.join(", ")
    :quantity => @quantity.with_commas()
    :due => "{@due}"
    :hold => if @has_hold_line() { @hold_values().join(", ") } else { "not given" }
  }
}

fn hold_value(line: Str) -> Text? {
  // Remarks are trimmed. A note may have very many, and this spares them the rest.
  if line.get(0) is not some('h' | 'H') { return none }
  (label, some(value)) = line.cut(':') else return none
  if field_labeled(label) == :hold { Text(unicode.trim(value)) } else { none }
}

pub fn is_hold_line(line: Str) -> Bool { hold_value(line) is not none }

fn Note.hold_values(self) -> List<Text> { @remarks.filter_map(line => hold_value(line)) }

pub fn Note.has_hold_line(self) -> Bool { not @hold_values().is_empty() }

// The job is on hold before this day.
pub fn Note.hold(self) -> time.Date? {
  [value] = @hold_values() else return none
  time.Date.parse(value)
}

pub fn Note.hold_error(self) -> NoteError? {
  match @hold_values() {
    [] => none
    [value] => if @hold() is none { :unreadable(:hold, value) } else { none }
    else => :repeated(:hold)
  }
}

pub fn Note.without_hold(self) -> Note {
  Note { ..self, remarks: @remarks.filter(line => not is_hold_line(line)) }
}

pub type NoteError = missing(Field) | repeated(Field) | unreadable(Field, Text)

pub fn parse(text: Str) -> Note {
  var values = Map<Field, Text>(), remarks = List<Text>()
  for line in text.trim_prefix("\u{feff}").lines() {
    (label, rest) = line.cut(':')
    if rest is some(value) and field_labeled(label) is some(field) and field is not :hold {
      // A client who adds a line below the old one may mean either, so don't guess.
      if values.has(field) { fail NoteError.repeated(field) }
      values[field] = unicode.trim(value)
    } else if not line.is_blank() {
      remarks.push(unicode.trim(line))
    }
  }

  Note {
    size: read_field(values, :size, value => lengths.parse_dimensions(value)),
    paper: read_field(values, :paper, value => parse_name(value)),
    inks: read_field(values, :inks, value => parse_inks(value)),
    quantity: read_field(values, :quantity, value => parse_quantity(value)),
    due: read_field(values, :due, value => time.Date.parse(value)),
    remarks,
  }
}

fn field_labeled(label: Str) -> Field? {
  name = unicode.trim(label).lower_ascii()
  if name == "ink" { :inks } else { Field.from_name(name) }
}

fn read_field<T: Owned>(values: Map<Field, Text>, field: Field, read: fn(Str) -> T?) -> T {
  value = values.get(field) else fail NoteError.missing(field)
  read(value) else fail NoteError.unreadable(field, value)
}

// "Warm  Red" and "warm red" are the same ink.
pub fn parse_name(text: Str) -> Text? {
  name = unicode.words(unicode.nfc(unicode.lower(text))).join(" ")
  if name.is_empty() { none } else { name }
}

fn parse_inks(text: Str) -> Inks? {
  var inks = List<Text>()
  for ink in text.split(',') { inks.push(try parse_name(ink)) }
  inks.sort()
  inks.dedup()
  Inks.of(inks)
}

// Commas may only separate thousands, so that "2,5" isn't taken for 25.
pub fn parse_quantity(text: Str) -> Quantity? {
  quantity = try Quantity.of(try text.replace(",", "").parse_digits(10))
  if text.has(',') and text != quantity.with_commas() { none } else { quantity }
}
