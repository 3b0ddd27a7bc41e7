const sample = """
  Size: 85 x 55 mm
  paper: Cotton  300
  inks: Warm Red, black
  quantity: 1,500
  due: 2027-03-19
  """

test "a note gives its five fields, in one spelling" {
  expect parse(sample) == Note {
    size: Dimensions { width: 85_000, height: 55_000 },
    paper: "cotton 300",
    inks: ["black", "warm red"],
    quantity: 1_500,
    due: time.Date.of(2027, 3, 19) else panic("that's a date"),
  }
}

test "any size, quantity and date are read just as they were written" (
  size: Dimensions,
  quantity: Quantity,
  due: time.Date,
  has_commas: Bool,
) {
  count = if has_commas { quantity.with_commas() } else { "{quantity}" }
  text = "due: {due}\nquantity: {count}\nsize: {size.describe()}\npaper: kraft\nink: red"
  expect parse(text) == Note { size, paper: "kraft", inks: ["red"], quantity, due }
}

test "the order of inks, repeats of one, and a Windows editor make no difference" {
  expect parse(sample.replace("inks: Warm Red, black", "Ink: BLACK,warm red, black"))
    == parse(sample)
  expect parse("\u{feff}" + sample.replace("\n", "\r\n")) == parse(sample)
}

test "other lines are kept as remarks" {
  note = parse("For Ann\n\n{sample}\nphone: 555 0100 \n")
  expect note.remarks == ["For Ann", "phone: 555 0100"]
}

test "a missing or repeated field is named" {
  expect parse("") fails NoteError.missing(:size)
  expect parse(sample.replace("quantity", "quantiy")) fails NoteError.missing(:quantity)
  expect parse("{sample}\ndue: 2027-03-12") fails NoteError.repeated(:due)
}

test "a value that can't be read is refused" {
  quantity = each("0", "-5", "2,5", "1.500", "many", "1000000001", "99999999999999999999")
  expect parse(sample.replace("1,500", quantity)) fails NoteError.unreadable(:quantity, _)
  expect parse(sample.replace("03-19", "02-30")) fails NoteError.unreadable(:due, _)
  expect parse(sample.replace("Warm Red", "")) fails NoteError.unreadable(:inks, _)
  expect parse(sample.replace("Cotton  300", " ")) fails NoteError.unreadable(:paper, _)
}

test "a hold's label and date are read like those of a due date" (day: time.Date) {
  label = each("hold:", "Hold: ", " HOLD\u{a0}:\t")
  note = parse("For Ann\r\n{label}{day} \r\n{sample}")
  expect note.hold() == day and note.hold_error() is none
  expect note.without_hold() == parse("For Ann\n{sample}")
}

test "other lines about holding aren't hold lines" {
  note = parse("{sample}\n{each("hold", "hold 2027-03-10", "on hold: 2027-03-10", "holder: Ann")}")
  expect note.hold() is none and note.hold_error() is none and note.without_hold() == note
}

test "a hold that isn't a date is wrong, and so are two" {
  value = each("", "until approved", "2027-02-30", "2027-03-10 or so")
  expect parse("{sample}\nhold: {value}").hold_error() == :unreadable(:hold, value)
  expect parse("hold: 2027-03-10\n{sample}\nHold: 2027-03-10").hold_error() == :repeated(:hold)
}
