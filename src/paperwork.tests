import ./samples { note_text, order, press, run_of, sra3 }

fn shared_run() -> Run {
  cards = order("cards", note_text(quantity: 1_000) + "deep impression")
  invites = order("Ann & <Bo>", note_text(size: "5 x 7 in", quantity: 120, due: "2027-03-12"))
  runs.fit(sra3(), [cards, invites], 1_000) else panic("they fit")
}

test "a ticket says what to print" {
  expect ticket(press(), shared_run()) == """
    Run {name(press(), shared_run())}

    Start by  2027-03-10
    Paper     cotton, 450 x 320 mm
    Inks      black
    Sheets    77, plus spoilage

    1. Ann & <Bo>
       127 x 177.8 mm, due 2027-03-12
       2 on a sheet makes 154, for an order of 120
       artwork/Ann & <Bo>/art.pdf

    2. cards
       85 x 55 mm, due 2027-03-19
       13 on a sheet makes 1,001, for an order of 1,000
       artwork/cards/art.pdf
       > deep impression

    """
}

test "a drawing has each piece where the layout puts it" {
  run = shared_run()
  image = drawing(run)
  expect image.contains(`width="450mm" height="320mm"`)
  expect image.count("<rect x=") == run.layout.pieces.size
  expect image.count("1. Ann &amp; &lt;Bo&gt;<") == 2
  for Piece { place, .. } in run.layout.pieces {
    [x, y, width, height] = [place.left, place.top, place.width(), place.height()].map(
      length => F64(length) / 1000.0
    ) else panic("there are four")
    expect image.contains("<rect x=\"{x}\" y=\"{y}\" width=\"{width}\" height=\"{height}\"")
  }
}

test "a run's name changes with its jobs and with the press" {
  first = name(press(), run_of(note_text(inks: "red, black")))
  expect first.starts_with("2027-03-16 black+red on cotton ")
  expect first != name(press(), run_of(note_text(inks: "red, black", quantity: 501)))
  expect first
    != name(Press { ..press(), sheets_per_day: 1_999 }, run_of(note_text(inks: "red, black")))
}

test "whatever a client writes, a run's name is one file name, and its ticket is safe to show" {
  run = run_of(note_text(paper: "../\u{1b}[2J" + "é".repeat(300), inks: "a/b".repeat(300)))
  expect name(press(), run).size <= 255 and not name(press(), run).has('/')
  expect not ticket(press(), run).contains("\u{1b}")
}

test "a ticket's sheets read back, whatever its client wrote" (quantity: Quantity) {
  note = note_text(size: "400 x 280 mm", quantity: quantity) + "Sheets    7, plus spoilage"
  expect sheets_on(ticket(press(), run_of(note))) == quantity
}

test sheets_on {
  "Run x\r\nSheets 2,500, plus spoilage \r\n" => 2_500
  "Run x\nSheets    2"              => none
  "Sheets    0, plus spoilage"      => none
  "   > Sheets    7, plus spoilage" => none
  ""                                => none
}

test "a hold is on the line under its job's due date, and isn't a remark" {
  expect ticket(press(), run_of(note_text() + "Hold: 2027-03-10\ncall first")).ends_with("""
    1. job
       85 x 55 mm, due 2027-03-19
       hold until 2027-03-10
       23 on a sheet makes 506, for an order of 500
       artwork/job/art.pdf
       > call first

    """)
}

test "each hold gives a run another name, which starts with the one that it has without" {
  names = ["", "hold: 2027-03-08", "hold: 2027-03-10"].map(line => {
    name(press(), run_of(note_text() + line))
  })

  expect Set.of(names).size == 3 and names.all(with_hold => with_hold.starts_with(names[0]))
}
