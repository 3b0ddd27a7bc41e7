import ./lots { InkOrder }
import ./samples { date, note_text, press, run_of }

fn decide_on(today: Str, notes: [Text], printing: [Inks] = []) -> List<Decision> {
  planned = notes.map(note => run_of(note))
  var unused = List<Text>()
  work = lots.planned_work(press(), InkOrder.new(), planned, edit unused)
  decide(press(), planned, printing, diaries.book(press(), date(today), [], work), date(today))
}

// The sample is due on Friday 2027-03-19.
test "a run waits until its last day to start, and no longer" {
  expect decide_on("2027-03-16", [note_text()]) == [:wait]
  expect decide_on("2027-03-17", [note_text()]) == [:last_day]
  expect decide_on("2027-03-18", [note_text()]) == [:late]
  expect decide_on("2031-01-01", [note_text()]) == [:late]
  expect decide_on("2027-03-17", [note_text(due: "9999-12-31")]) == [:wait]
}

test "more inks and more sheets need an earlier start" {
  expect decide_on("2027-03-16", [note_text(inks: "black, red")]) == [:last_day]
  expect decide_on("2027-03-16", [note_text(quantity: 46_000)]) == [:wait]
  expect decide_on("2027-03-16", [note_text(quantity: 46_001)]) == [:last_day]
  expect decide_on("2027-03-12", [note_text(inks: "black, red", quantity: 46_001)]) == [:last_day]
}

test "a full sheet has nothing to wait for" {
  expect decide_on("2027-03-01", [note_text(size: "400 x 280 mm")]) == [:full]
}

test "a run goes with another that needs all of its inks" {
  notes = [
    note_text(paper: "kraft", inks: "red"),
    note_text(inks: "black, red", due: "2027-03-04"),
    note_text(inks: "blue, red"),
    note_text(inks: "blue"),
  ]

  expect decide_on("2027-03-01", notes) == [:shares_inks, :last_day, :wait, :wait]
}

test "a run goes with one that the printer has taken" {
  expect decide_on("2027-03-01", [note_text()], printing: [["black", "red"]]) == [:shares_inks]
  expect decide_on("2027-03-01", [note_text()], printing: [["red"]]) == [:wait]
  expect decide_on("2027-03-01", []) == []
}

test "a run that the diary starts today is proposed for that, and others with its inks go too" {
  // The first takes all of Tuesday and Wednesday, and its name is before the second's.
  notes = [
    note_text(quantity: 92_000, due: "2027-03-05"),
    note_text(size: each("85 x 55 mm", "400 x 280 mm"), inks: "red", due: "2027-03-05"),
    note_text(paper: "kraft", inks: "red"),
  ]

  expect decide_on("2027-03-01", notes) == [:wait, :busy, :shares_inks]
}

test "on a day off, a run waits if the diary starts it on the next working day, and it fits" {
  notes = ["black", "red"].map(ink => note_text(inks: ink, quantity: 46_000, due: "2027-03-10"))
  expect decide_on("2027-03-06", notes) == [:wait, :busy]
}

test "a run that's too long for the diary never waits, and others with its inks go too" {
  notes = [note_text(quantity: 11_500_001, due: "2030-03-01"), note_text(paper: "kraft")]
  expect decide_on("2027-03-01", notes) == [:unbooked, :shares_inks]
}

test "a run on hold isn't proposed for any reason, and only waits if it's booked on time" {
  hold = "hold: 2027-03-10"
  expect decide_on("2027-03-09", [note_text(size: "400 x 280 mm") + hold]) == [:on_hold]
  expect decide_on("2027-03-09", [note_text() + hold], printing: [["black"]]) == [:on_hold]
  expect decide_on("2027-03-09", [note_text(due: "2027-03-12") + hold]) == [:on_hold]

  due = each("2027-03-11", "2027-03-10", "2020-01-01")
  expect decide_on(each("2027-03-01", "2027-03-09"), [note_text(due: due) + hold]) == [:withheld]
  expect decide_on("2027-03-10", [note_text(due: due) + hold]) == [:late]
  expect decide_on("2027-03-01", [note_text() + "hold: 9999-12-31"]) == [:withheld]

  too_long = note_text(quantity: 11_500_001, due: "2030-03-01")
  expect decide_on("2027-03-01", [too_long + hold]) == [:withheld]
}

test "a run on hold hurries no other" {
  held = note_text(size: "400 x 280 mm", due: each("2027-03-03", "2027-03-19")) + "hold: 2027-03-10"
  expect decide_on("2027-03-01", [held, note_text(paper: "kraft")])[1] == :wait
}

test "a hold that ends on a day off lets its run start on the next working day" {
  note = note_text(due: "2027-03-10") + "hold: 2027-03-07"
  expect decide_on("2027-03-06", [note]) == [:on_hold]
  expect decide_on("2027-03-07", [note]) == [:wait]
  expect decide_on("2027-03-08", [note]) == [:last_day]
}
