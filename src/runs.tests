import ./samples { date, note_text, order, sra3 }

test "a job alone fills the sheet, and takes as few sheets as that allows" {
  run = alone(sra3(), order("cards")) else panic("cards fit")
  expect run.layout.count(0) == 23 and run.sheets == 22
}

test "a job gets no more pieces than it needs" {
  run = alone(sra3(), order("cards", note_text(quantity: 3))) else panic("cards fit")
  expect run.layout.count(0) == 3 and run.sheets == 1
}

test "jobs share a sheet in proportion to their quantities" {
  small = order("small", note_text(quantity: 100, due: "2027-03-12"))
  large = order("large", note_text(quantity: 2_200))
  run = fit(sra3(), [small, large], 1_000) else panic("cards fit")
  expect run.jobs == [large, small] and run.sheets == 100
  expect run.layout.count(0) == 22 and run.layout.count(1) == 1
  expect run.first_due() == date("2027-03-12")
  expect fit(sra3(), [small, large], 99) is none
}

test "jobs with other paper or inks don't share" {
  other = each(note_text(paper: "kraft"), note_text(inks: "red"), note_text(inks: "black, red"))
  expect fit(sra3(), [order("a"), order("b", other)], 1_000) is none
}

test "a piece that's larger than the sheet has no run" {
  expect alone(sra3(), order("poster", note_text(size: "440 x 100 mm"))) is none
}

test "the largest quantity has a run" {
  run = alone(sra3(), order("all", note_text(size: "430 x 300 mm", quantity: 1_000_000_000)))
  expect run?.sheets == 1_000_000_000
}

test "a run is full when another job of its smallest size wouldn't fit" {
  count = each(1..=4)
  jobs = List.filled_by(count, at => order("job {at}", note_text(size: "210 x 147 mm")))
  expect fit(sra3(), jobs, 1_000)?.is_full() == (count == 4)
}
