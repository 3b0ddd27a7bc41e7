// An order that can't be planned has a warning and no run, unless it's frozen as it stands.
import json
import server/scenarios { read_file, remove_file, write_file }
import ../digests
import ../manifests { Manifest }
import ../orders { FileDigest, Order }
import ../samples { note_text }
import ./helpers {
  all_jobs, diary, drag, drop_cards, drop_order, full_sheet, jobs_in, listed_under, move, replan,
  runs_in, status, today, warnings, with_studio,
}

with scenarios

fn drop_order_in(folder: Str, name: Str) {
  drop_order(name, note_text(inks: "red"))
  _ = drag("orders/{name}", "orders/{folder}")
}

// Makes a run of ann's order as it stands, as a version with fewer rules did, and freezes it.
fn freeze_by_hand(note: Str, artwork: [(Str, Str)]) {
  write_file("studio/orders/ann/note.txt", note)
  for (name, text) in artwork { write_file("studio/orders/ann/{name}", text) }
  files = artwork.map(((name, text)) => FileDigest { name, sha256: digests.of_bytes(text) })
  jobs: List<Order> = [Order { ..samples.order("ann", note), artwork: files }]
  write_file("studio/printing/old/run.json", json.encode(Manifest { name: "old", jobs, files: [] }))
  write_file("studio/printing/old/ticket.txt", "Run old\n\nSheets    22, plus spoilage\n")
}

// Makes a pass, which has to plan nothing and give just one warning.
fn expect_refusal(words: Str) {
  replan()
  expect all_jobs() == [] and warnings().lines().size == 1 and warnings().contains(words)
}

test "an order that can't be planned has a warning until it's mended" {
  with_studio(() => {
    drop_order("ann", note_text(due: "Friday"))
    drop_order("bo", note_text(size: "50 x 70 cm"))
    replan()
    expect status().contains("See WARNINGS.txt for 2 warnings.")
    expect warnings().lines() == [
      "Order \"ann\" can't be planned: its note says \"due: Friday\", where it needs something like 2027-03-19.",
      "Order \"bo\" can't be planned: 500 x 700 mm doesn't fit inside the margins of a 450 x 320 mm sheet.",
    ]

    drop_order("ann")
    replan("--sheet 30x22in")
    expect read_file("studio/WARNINGS.txt") is none
  })
}

test "an order with many faults has a warning for one at a time, in a fixed order" {
  with_studio(() => {
    (poster, inks) = ("500 x 700 mm", "black and red")
    drop_cards("ann", inks: inks, size: poster, lines: "hold: soon\nhold for pickup")
    for name in ["art.pdf", "back.pdf.part", "note2.txt"] {
      write_file("studio/orders/ann/{name}", "")
    }

    expect_refusal("hold: soon")
    drop_cards("ann", inks: inks, size: poster, lines: "hold for pickup")
    write_file("studio/orders/ann/art.pdf", "")
    expect_refusal("back.pdf.part")
    remove_file("studio/orders/ann/back.pdf.part")
    expect_refusal("only empty files")
    write_file("studio/orders/ann/art.pdf", "artwork for ann")
    expect_refusal("note2.txt")
    remove_file("studio/orders/ann/note2.txt")
    expect_refusal("hold for pickup")
    drop_cards("ann", inks: inks, size: poster)
    expect_refusal("black and red")
    drop_cards("ann", size: poster)
    expect_refusal("the margins")

    drop_cards("ann")
    replan()
    expect jobs_in("waiting") == "ann" and read_file("studio/WARNINGS.txt") is none
  })
}

test "an order with an unfinished download has no run until that's renamed" {
  with_studio(() => {
    drop_order("ann", note_text(due: today))
    write_file("studio/orders/ann/back.pdf.PART", "half")
    replan()
    expect all_jobs() == []
    expect warnings() == "Order \"ann\" can't be planned: back.pdf.PART is still being written.\n"

    move("orders/ann/back.pdf.PART", "orders/ann/back.pdf")
    replan()
    expect jobs_in("proposed") == "ann" and warnings() == ""
  })
}

test "an order has no artwork if all of its files are empty" {
  with_studio(() => {
    drop_order("ann", note_text(due: today))
    write_file("studio/orders/ann/art.pdf", "")
    drop_order("bo", note_text(due: today))
    write_file("studio/orders/bo/approved.txt", "")
    replan()
    expect jobs_in("proposed") == "bo"
    expect warnings() == "Order \"ann\" can't be planned: it has no artwork, only empty files.\n"
  })
}

test "inks that aren't separated by commas get a warning and no run" {
  with_studio(() => {
    inks =
      each("black and red", "Black AND Red", "black & red", "black+red", "black/red", "black; red")
    drop_order("ann", note_text(inks: inks))
    drop_order("bo", note_text(inks: "sand, brandy"))
    replan()
    expect all_jobs() == ["bo"] and listed_under("Waiting")[0].starts_with("2027-03-16 brandy+sand")
    expect warnings()
      == "Order \"ann\" can't be planned: \"{inks.lower_ascii()}\" may be more than one ink, "
        + "so separate inks with commas, and give a mix a plain name.\n"
  })
}

test "an order with a hold that isn't a date, or with two, has a warning and no run" {
  with_studio(() => {
    drop_cards("ann", lines: "hold: until approved")
    drop_cards("bo", lines: "hold: 2027-03-08\nhold: 2027-03-10")
    replan()
    expect all_jobs() == [] and diary() == "nothing\n"
    expect warnings().lines() == [
      `Order "ann" can't be planned: its note says "hold: until approved", where it needs something like 2027-03-10.`,
      `Order "bo" can't be planned: its note has more than one "hold:" line.`,
    ]
  })
}

test "an order with a remark about a hold has a warning and no run" {
  with_studio(() => {
    remark = each(
      "hold until 2027-03-10",
      "Hold until: 2027-03-10",
      "on hold: 2027-03-10",
      "ON-HOLD",
      "please hold for my call",
      "hold for pickup",
    )
    drop_cards("ann", size: full_sheet, lines: each("", "hold: 2027-03-10\n") + remark)
    replan()
    expect all_jobs() == [] and diary() == "nothing\n"
    expect warnings()
      == "Order \"ann\" can't be planned: its note says \"{remark}\", which may be a hold, so write "
        + "a hold as \"hold: 2027-03-10\", or reword the line.\n"
  })
}

test "a longer word, or the name of a paper, isn't taken for a hold" {
  with_studio(() => {
    (paper, remark) = each(
      ("Cotton 300", "placeholder text is final"),
      ("Cotton 300", "for a card holder"),
      ("Hold Fast 300", ""),
    )
    drop_order("ann", note_text(full_sheet, paper) + remark)
    replan()
    expect jobs_in("proposed") == "ann" and warnings() == ""
  })
}

test "a digit joins the word \"and\" in an ink, but not the word \"hold\" in a remark" {
  with_studio(() => {
    drop_cards("ann", inks: "red and2")
    drop_cards("bo", inks: "red and 2")
    drop_cards("cy", lines: "hold2")
    replan()
    expect jobs_in("waiting") == "ann" and all_jobs() == ["ann"]
    [ink, hold] = warnings().lines() else panic("there are two warnings")
    expect ink.starts_with(`Order "bo" `) and ink.contains("may be more than one ink")
    expect hold.starts_with(`Order "cy" `) and hold.contains("may be a hold")
  })
}

test "an order with a second note has a warning and no run until that's removed" {
  with_studio(() => {
    name = each("note (1).txt", "Note copy.TXT", "revised note.txt", "note2.txt", "note.txt.bak")
    drop_cards("ann", size: full_sheet)
    write_file("studio/orders/ann/{name}", note_text(full_sheet, quantity: 5_000))
    replan()
    expect all_jobs() == []
    expect warnings()
      == "Order \"ann\" can't be planned: \"{name}\" may be another note, so keep just one note, "
        + "or rename that file if it's artwork.\n"

    remove_file("studio/orders/ann/{name}")
    replan()
    expect jobs_in("proposed") == "ann" and warnings() == ""
  })
}

test "other files beside a note aren't taken for a second one" {
  with_studio(() => {
    drop_cards("ann", size: full_sheet)
    name = each("note.pdf", "notecard.txt", "wording.txt", "note.txt~")
    write_file("studio/orders/ann/{name}", "words")
    replan()
    expect jobs_in("proposed") == "ann" and warnings() == ""
  })
}

test "an order that's inside another gets a warning, and the other is still planned" {
  with_studio(() => {
    drop_order("ann")
    drop_order_in("ann", "rsvp")
    replan()
    expect jobs_in("waiting") == "ann"
    expect warnings()
      == "Order \"ann\" has another note in it, rsvp/note.txt, which is taken for artwork. "
        + "If that's an order, move its folder to orders/. If not, rename that file.\n"
  })
}

test "wherever an order is put below orders/, a warning names the folder that it's in" {
  with_studio(() => {
    outer = each("open", "frozen", "too large", "unusable", "no order")
    match outer {
      "too large" => drop_order(outer, note_text(size: "50 x 70 cm"))
      "unusable" => drop_order(outer, "hello")
      "no order" => {}
      else => drop_order(outer)
    }

    drop_order_in(outer + each("", "/2027/march", "/artwork"), "rsvp")
    if outer == "frozen" {
      replan()
      _ = drag(runs_in("waiting")[0], each("printing", "done"))
    }

    replan()
    expect warnings().starts_with("Order \"{outer}\" ")
  })
}

test "an order that was frozen with unclear inks only gets a warning if it changes" {
  with_studio(() => {
    freeze_by_hand(note_text(inks: "black and red"), [("art.pdf", "artwork for ann")])
    replan()
    expect runs_in("waiting") == [] and warnings() == ""

    move("orders/ann", "orders/ann paid")
    replan()
    expect runs_in("waiting") == [] and warnings().contains("it's the same as \"ann\"")
    move("orders/ann paid", "orders/ann")

    drop_order("ann", note_text(inks: "black and red", quantity: 600))
    replan()
    expect runs_in("waiting") == [] and warnings().contains("was 500 and is now 600")
  })
}

test "an order that was frozen with unusable artwork only gets a warning if it changes" {
  with_studio(() => {
    (name, text) = each(("front.pdf.part", "half"), ("front.pdf", ""))
    freeze_by_hand(note_text(), [(name, text)])
    replan()
    expect runs_in("waiting") == [] and warnings() == ""

    write_file("studio/orders/ann/back.pdf.part", "")
    replan()
    expect runs_in("waiting") == [] and warnings().contains("back.pdf.part was added")
  })
}

test "an order that was frozen when its hold was a remark only gets a warning if it changes" {
  with_studio(() => {
    line = each("Hold: 2027-03-10", "hold: until approved")
    freeze_by_hand(note_text() + line, [("art.pdf", "artwork for ann")])
    expect read_file("studio/printing/old/run.json")?.contains("\"remarks\":[\"{line}\"]") == true
    replan()
    expect runs_in("waiting") == [] and warnings() == ""

    drop_order("ann")
    replan()
    expect runs_in("waiting") == [] and warnings().contains(" and is now not given.")

    move("orders/ann", "orders/ann approved")
    replan()
    expect runs_in("waiting") == [] and runs_in("proposed") == []
    expect warnings().contains("it's the same as \"ann\"")
  })
}

test "an order that was frozen with a remark about a hold gets no warning" {
  with_studio(() => {
    freeze_by_hand(note_text() + "hold until 2027-03-10", [("art.pdf", "artwork for ann")])
    replan()
    expect runs_in("waiting") == [] and warnings() == ""
  })
}

test "an order that was frozen with a second note gets no warning" {
  with_studio(() => {
    freeze_by_hand(note_text(), [("art.pdf", "artwork for ann"), ("note (1).txt", "5,000")])
    replan()
    expect runs_in("waiting") == [] and warnings() == ""
  })
}
