// These tests run the real main on a simulated machine, where it's Monday 2027-03-01.
import server/scenarios {
  CommandResult, main_host, read_file, remove_file, run_command, write_file,
}
import ./samples { note_text }

with scenarios

fn with_studio(settings: [Str] = [], scene: fn()) {
  files = [("studio/orders/.keep", "".bytes), ("studio/printing/.keep", "".bytes)]
  scenarios.run(main, autostart: false, settings: settings, files: files, scene)
}

fn drop_order(name: Str, note: Str = note_text()) {
  write_file("studio/orders/{name}/art.pdf", "artwork for {name}")
  write_file("studio/orders/{name}/note.txt", note)
}

fn replan(options: Str = "") { expect run_command("studio {options}").exit_code == 0 }

fn status() -> Text { read_file("studio/STATUS.txt") else "" }
fn warnings() -> Text { read_file("studio/WARNINGS.txt") else "" }

// Leaves the digests out of runs' names.
fn without_digests(text: Str) -> Text {
  text.lines()
    .map(line => if line.starts_with("  20") { line.cut_last(' ').0 } else { line })
    .join("\n")
}

test "the status says which runs are proposed and which wait, and why" {
  with_studio(() => {
    drop_order("ann")
    drop_order("bo", note_text(quantity: 250))
    drop_order("cy", note_text(inks: "red", due: "2027-03-03"))
    replan()
    expect without_digests(status()) == """
      The plan on 2027-03-01

      Proposed
        2027-03-01 red on cotton
          22 sheets of cy
          start by 2027-03-01: today is its last day to start

      Waiting
        2027-03-17 black on cotton
          34 sheets of ann, bo
          start by 2027-03-17: there is room and time for more jobs
      """
  })
}

test "an order that can't be planned has a warning until it's mended" {
  with_studio(() => {
    drop_order("ann", note_text(due: "Friday"))
    drop_order("bo", note_text(size: "50 x 70 cm"))
    replan()
    expect status().contains("See WARNINGS.txt for 2 warnings.")
    expect warnings().lines() == [
      "Order \"ann\" can't be planned: its note says \"due: Friday\", where it needs something like 2027-03-19.",
      "Order \"bo\" can't be planned: 500 x 700 mm doesn't fit inside the margins of a 450 x 320 mm sheet.",
    ]

    drop_order("ann")
    replan("--sheet 30x22in")
    expect read_file("studio/WARNINGS.txt") is none
  })
}

test "today is the studio's own day" {
  with_studio(["TZ=HST10"], () => {
    replan()
    expect status().starts_with("The plan on 2027-02-28")
  })
}

test "a wrong option or folder is refused" {
  with_studio(() => {
    wrong = each("--sheet big", "--margin 10", "--margin 16cm", "--gap x", "--sheets-per-day 0")
    result = run_command("studio {wrong}")
    expect result.exit_code == 2 and result.stderr.contains(wrong.cut(' ').0)
    expect run_command("studio/orders").stderr.contains("needs the folders orders and printing")
  })
}
