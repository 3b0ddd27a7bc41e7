import ./orders { FileDigest }
import ./samples { note_text, order }

fn with_ann_frozen() -> Record {
  var record = Record.new()
  _ = record.freeze("first", [order("ann")])
  record
}

fn warning_for(reading: Reading) -> Text {
  :warn(text) = with_ann_frozen().judge(reading) else return "no warning"
  text
}

test "a frozen job is settled, and others stay open" {
  expect with_ann_frozen().judge(:complete(order("ann"))) == :settled
  expect with_ann_frozen().judge(:complete(order("bo"))) == :open
}

test "a job stays with the first run that froze it" {
  var record = with_ann_frozen()
  expect not record.freeze("first", [order("ann")])
  expect record.freeze("second", [order("ann", note_text(quantity: 9)), order("bo")])
  expect record.jobs["ann"] == FrozenJob { run: "first", order: order("ann") }
  expect record.run_of("bo") == "second"
}

test "an edit to a frozen job's note gets a warning that says what changed" {
  edited = order("ann", note_text(inks: "red", quantity: 1_000) + "call first")
  expect warning_for(:complete(edited)).starts_with(
    "Order \"ann\" was edited after run \"first\" was frozen: inks was black and is now red; "
      + "quantity was 500 and is now 1,000; the note's other lines changed."
  )
}

test "so does an edit to its artwork" {
  var edited = order("ann")
  edited.artwork[0].sha256 = "another"
  expect warning_for(:complete(edited)).contains(": art.pdf changed.")
  edited.artwork = [FileDigest { name: "new.pdf", sha256: "another" }]
  expect warning_for(:complete(edited)).contains(": new.pdf was added; art.pdf was removed.")
}

test "an order that can't be used gets a warning, frozen or not" {
  expect warning_for(:unusable("ann", "it has no artwork")).contains("frozen: it has no artwork.")
  expect warning_for(:unusable("bo", "it has no artwork"))
    == "Order \"bo\" can't be planned: it has no artwork."
}

test "a frozen job under a new name is only planned if something else changes too" {
  var renamed = Order { ..order("ann"), name: "ann (paid)" }
  expect warning_for(:complete(renamed)).contains("it's the same as \"ann\"")
  renamed.note.remarks.push("reprint")
  expect with_ann_frozen().judge(:complete(renamed)) == :open
}

test "the record reads back as it was saved" {
  expect json.decode_saved<Record>(json.encode(with_ann_frozen())).jobs == with_ann_frozen().jobs
}

test "a change to a frozen job's hold is an edit, and doesn't make it new under another name" {
  var on_hold = order("ann", note_text() + "hold: 2027-02-10")
  expect warning_for(:complete(on_hold)).contains(": hold was not given and is now 2027-02-10. The")
  on_hold.name = "ann (paid)"
  expect warning_for(:complete(on_hold)).contains("it's the same as \"ann\"")
}

test "a warning tells a changed hold from changes to the note's other lines" {
  was = order("ann", note_text() + "hold: 2027-03-10")
  [lifted, respelled, both] = ["", "Hold:2027-03-10", "approved"].map(line => {
    orders.changes(was, order("ann", note_text() + line)).join("; ")
  }) else panic("there are three")

  expect lifted == "hold was 2027-03-10 and is now not given"
  expect respelled == "the note's other lines changed" and both == "{lifted}; {respelled}"
}
