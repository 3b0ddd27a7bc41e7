import system { FakeDisk }
import ./samples { date }

with Fs, Disk, FileInfo, FileControl = FakeDisk.new()

fn days_in(line: Str) -> Int? { parse_range(line).map(((first, last)) => last - first + 1) }

test days_in {
  "2027-03-02"                             => 1
  "2027-03-02 to 2027-03-02"               => 1
  "2027-03-02  To\t2027-03-09"             => 8
  "2027-01-01 to 2028-01-01"               => 366
  "2027-01-01 to 2028-01-02"               => none
  "2027-03-09 to 2027-03-08"               => none
  "2027-02-29"                             => none
  "2027-03-02 - 2027-03-09"                => none
  "2027-03-02 to"                          => none
  "2027-03-02 to 2027-03-03 to 2027-03-04" => none
}

fn studio_with(path: Str, contents: [u8]) -> io.Folder {
  Fs.files["studio/{path}"] = contents
  io.Folder.open_to_read("studio")
}

test "blank lines and repeats are ignored, and a bad line spoils no other" {
  text = "\u{feff}2027-03-02\r\n\n \u{a0}\nsoon\n 2027-03-02 to 2027-03-03 \nsoon\nferm"
  var warnings = List<Text>()
  calendar = read_calendar(studio_with("closed.txt", concat([text, [0xe9]])), edit warnings)
  expect calendar
    == Calendar.new(Set.of([2, 3].map(day => Int(date("2027-03-0{day}").day_number()))))
  expect warnings.map(warning => Text(warning.cut(',').0)) == [
    `The line "soon" of "closed.txt" is skipped`,
    "The line \"ferm\u{fffd}\" of \"closed.txt\" is skipped",
  ]
}

test "a file that's missing is no fault, and one that can't be read gets a warning" {
  path = each("other.txt", "closed.txt/inside.txt")
  var warnings = List<Text>()
  expect read_calendar(studio_with(path, "2027-03-02"), edit warnings) == Calendar.new()
  expect warnings.map(warning => Text(warning.cut(':').0))
    == if path == "other.txt" { [] } else { [`"closed.txt" is skipped, since it can't be read`] }
}

test "inks.txt names inks as notes do, one to a line" {
  text = "Yellow\n WARM  Red\nyellow\nblack, gold\nblack and gold\nsand\n"
  var warnings = List<Text>()
  ink_order = read_ink_order(studio_with("inks.txt", text), edit warnings)
  expect ink_order == InkOrder.new(["yellow", "warm red", "sand"])
  expect warnings == ["black, gold", "black and gold"].map(line => {
    "The line \"{line}\" of \"inks.txt\" is skipped, since it isn't the name of one ink."
  })
}
