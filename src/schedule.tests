import ./samples { date, note_text, press, run_of }

fn decide_on(today: Str, notes: [Text], printing: [Inks] = []) -> List<Decision> {
  decide(press(), notes.map(note => run_of(note)), printing, date(today))
}

// The sample is due on Friday 2027-03-19.
test "a run waits until its last day to start, and no longer" {
  expect decide_on("2027-03-16", [note_text()]) == [:wait]
  expect decide_on("2027-03-17", [note_text()]) == [:last_day]
  expect decide_on("2027-03-18", [note_text()]) == [:late]
  expect decide_on("2031-01-01", [note_text()]) == [:late]
  expect decide_on("2027-03-17", [note_text(due: "9999-12-31")]) == [:wait]
}

test "more inks and more sheets need an earlier start" {
  expect decide_on("2027-03-16", [note_text(inks: "black, red")]) == [:last_day]
  expect decide_on("2027-03-16", [note_text(quantity: 46_000)]) == [:wait]
  expect decide_on("2027-03-16", [note_text(quantity: 46_001)]) == [:last_day]
  expect decide_on("2027-03-12", [note_text(inks: "black, red", quantity: 46_001)]) == [:last_day]
}

test "a full sheet has nothing to wait for" {
  expect decide_on("2027-03-01", [note_text(size: "400 x 280 mm")]) == [:full]
}

test "a run goes with another that needs all of its inks" {
  notes = [
    note_text(paper: "kraft", inks: "red"),
    note_text(inks: "black, red", due: "2027-03-04"),
    note_text(inks: "blue, red"),
    note_text(inks: "blue"),
  ]

  expect decide_on("2027-03-01", notes) == [:shares_inks, :last_day, :wait, :wait]
}

test "a run goes with one that the printer has taken" {
  expect decide_on("2027-03-01", [note_text()], printing: [["black", "red"]]) == [:shares_inks]
  expect decide_on("2027-03-01", [note_text()], printing: [["red"]]) == [:wait]
  expect decide_on("2027-03-01", []) == []
}
