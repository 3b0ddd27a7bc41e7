// DIARY.txt, the three lists that it goes by, and the runs that it hurries or makes late.
import file_details
import server/scenarios {
  CommandResult, read_file, remove_file, run_command, start_command, wait, write_file,
}
import ../samples { note_text }
import ./helpers {
  by_hand, by_job, contents, copy_files, diary, diary_outline, drag, drop_cards, drop_order,
  jobs_in, listed_under, move, replan, runs_in, status, take_two_days, today, warnings, with_studio,
}

with scenarios

const busy_reason = "the press is busy later, so see DIARY.txt"

// The diary's lots, without its other lines.
fn booked_lots() -> List<Text> {
  by_job(diary()).lines().filter(line => line.starts_with(" ")).map(line => Text(line.trim()))
}

fn drop_ten_inks(due: Str) {
  for name in "a b c d e f g h i j".words() { drop_cards(name, inks: name, due: due) }
}

fn busy_warning(job: Str) -> Text {
  "The press is too busy for run \"<{job}>\", so \"{job}\" will be late. See DIARY.txt."
}

test "a run keeps the name that it had before the diary, unless closed days move its last day" {
  with_studio(() => {
    drop_cards("ann", inks: "black, red", due: "2027-03-11")
    replan()
    expect runs_in("waiting") == ["waiting/2027-03-08 black+red on cotton 300 43b08c1ad1"]
    before = contents("waiting")

    write_file("studio/closed.txt", "2027-03-02\n2027-03-06 to 2027-03-07\n2027-03-11\n")
    expect run_command("studio --once") == CommandResult {} and contents("waiting") == before

    write_file("studio/closed.txt", "2027-03-09\n")
    replan()
    [run] = runs_in("waiting") else panic("there's one run")
    expect run == "waiting/2027-03-05 black+red on cotton 300 43b08c1ad1" and warnings() == ""
    expect read_file("studio/{run}/ticket.txt")?.contains("Start by  2027-03-05\n") == true
  })
}

test "the watcher notices closed days, which replace a planned run and not a frozen one" {
  with_studio(() => {
    drop_cards("ann", due: "2027-03-11")
    drop_cards("bo", inks: "gold", due: "2027-03-11")
    replan()
    expect listed_under("Waiting").map(name => Text(name.cut(' ').0))
      == ["2027-03-09", "2027-03-09"]
    _ = drag(runs_in("waiting")[1], "printing")
    before = contents("printing")
    _ = start_command("studio")
    wait(10s)

    write_file("studio/closed.txt", "2027-03-02 to 2027-03-09\nnext friday\n")
    wait(3s)
    expect jobs_in("waiting") == "" and jobs_in("proposed") == "ann"
    expect runs_in("proposed")[0].starts_with("proposed/2027-03-01 ")
    expect contents("printing") == before
    expect by_job(diary()) == """
      2027-03-01: 72 min, 1 wash
        black: 24 sheets of <ann>
        gold: 24 sheets of <bo>
      """

    expect warnings()
      == "The line \"next friday\" of \"closed.txt\" is skipped, since it isn't a date, or a range "
        + "of at most 366 days such as 2027-03-02 to 2027-03-09.\n"
  })
}

test "the diary has each day's lots in ink order, and the watcher notices a new order of inks" {
  with_studio(() => {
    write_file("studio/inks.txt", "Yellow\nred\n")
    drop_cards("ann", inks: "black, yellow", due: "2027-03-05")
    drop_cards("bo", due: "2027-03-05")
    drop_cards("cy", inks: "red", due: "2027-03-05")
    _ = start_command("studio")
    wait(10s)
    expect jobs_in("waiting") == "ann bo cy" and warnings() == ""
    expect by_job(diary()) == """
      2027-03-02: 6 min, 0 washes
        yellow: 24 sheets of <ann>
      2027-03-03: 108 min, 1 wash
        red: 24 sheets of <cy>
        black: 24 sheets of <ann>
        black: 24 sheets of <bo>
      """

    before = contents("waiting")
    remove_file("studio/inks.txt")
    wait(3s)
    expect contents("waiting") == before
    expect by_job(diary()) == """
      2027-03-02: 6 min, 0 washes
        black: 24 sheets of <ann>
      2027-03-03: 138 min, 2 washes
        black: 24 sheets of <bo>
        red: 24 sheets of <cy>
        yellow: 24 sheets of <ann>
      """
  })
}

test "a list that can't be read is skipped, with a warning and no other change" {
  with_studio(() => {
    run = take_two_days()
    replan()
    before = diary()
    (path, text) = each(("closed.txt", today), ("inks.txt", "red"), ("{run}/printed.txt", "red"))
    write_file("studio/{path}", text)
    by_hand(top => file_details.set_metadata(top, path, mode: 0o000))
    replan()
    expect diary() == before and warnings().lines().size == 1
    expect warnings().starts_with("\"{path}\" is skipped, since it can't be read: ")
  })
}

test "a diary that can't be written gets a warning, and stops nothing" {
  with_studio(() => {
    replan()
    expect diary() == "nothing\n"
    remove_file("studio/DIARY.txt")
    write_file("studio/DIARY.txt/inside.txt", "")
    drop_order("ann")
    replan()
    expect listed_under("Waiting").size == 1 and status().contains("for 1 warning.")
    expect warnings().starts_with("DIARY.txt may be out of date, since it can't be written: ")
  })
}

test "a run that would be late in any case is in the diary as late, with no warning" {
  with_studio(() => {
    drop_cards("ann", due: "2027-03-01", quantity: 84_000)
    drop_cards("bo", inks: "red", due: "2027-03-04")
    replan()
    expect jobs_in("proposed") == "ann" and jobs_in("waiting") == "bo"
    expect read_file("studio/WARNINGS.txt") is none
    expect by_job(diary()) == """
      Late: ann, ready 2027-03-05
      2027-03-01: 480 min, 0 washes
        black: 2,000 sheets of <ann>
      2027-03-02: 6 min, 0 washes
        red: 24 sheets of <bo>
      2027-03-03: 480 min, 0 washes
        black: 2,000 sheets of <ann>
      """
  })
}

test "a run that's held up is still booked" {
  with_studio(() => {
    drop_cards("ann", due: "2027-03-05")
    replan()
    before = diary()
    _ = drag(runs_in("waiting")[0], "waiting/later")
    expect run_command("studio --once").exit_code == 1 and listed_under("Held up").size == 1
    expect diary() == before and before.starts_with("2027-03-03: 6 min")
  })
}

test "a run of 250 lots is booked and waits, and a longer one is proposed with a warning" {
  with_studio(() => {
    drop_order("ann", note_text("3.5 x 2 in", quantity: 10_500_000, due: "2030-03-01"))
    replan()
    expect jobs_in("waiting") == "ann" and warnings() == ""
    expect diary_outline().size == 250 and booked_lots().size == 250

    drop_order("ann", note_text("3.5 x 2 in", quantity: 10_500_001, due: "2030-03-01"))
    replan()
    expect jobs_in("proposed") == "ann" and diary() == "nothing\n"
    expect by_job(warnings())
      == `DIARY.txt leaves out run "<ann>" of ann, since it has over 250 lots.`
  })
}

test "a run in printing/ takes room until it's marked as printed or leaves" {
  with_studio(() => {
    run = take_two_days()
    _ = start_command("studio")
    wait(10s)
    expect booked_lots() == ["black: 2,000 sheets of <ann>", "red: 2,000 sheets of <ann>"]

    write_file("studio/{run}/printed.txt", " RED\n\nred\n")
    wait(3s)
    expect booked_lots() == ["black: 2,000 sheets of <ann>"]

    if each(true, false) {
      write_file("studio/{run}/printed.txt", "red\nblack")
    } else {
      _ = drag(run, "done")
    }

    wait(3s)
    expect diary() == "nothing\n" and warnings() == ""
  })
}

test "printed.txt is left alone in a waiting run, and only counts once that's in printing/" {
  with_studio(() => {
    drop_cards("ann", inks: "black, red")
    replan()
    [run] = runs_in("waiting") else panic("there's one run")
    write_file("studio/{run}/printed.txt", "black")
    before = contents("waiting")
    replan()
    expect contents("waiting") == before and warnings() == ""
    expect by_job(diary()) == """
      2027-03-16: 6 min, 0 washes
        black: 24 sheets of <ann>
      2027-03-17: 6 min, 0 washes
        red: 24 sheets of <ann>
      """

    _ = drag(run, "printing")
    replan()
    expect by_job(diary()) == "2027-03-01: 6 min, 0 washes\n  red: 24 sheets of <ann>"
  })
}

test "a run in printing/ is booked once, by its ticket and its frozen due date" {
  with_studio(() => {
    drop_cards("ann", inks: "black, red", due: "2027-03-02")
    replan()
    move(runs_in("proposed")[0], "printing/monday")
    copy_files("printing/monday", "printing/spare")
    remove_file("studio/printing/{each("monday", "spare")}/ticket.txt")
    write_file("studio/printing/{each("monday", "spare")}/printed.txt", "black")
    drop_cards("ann", inks: "black, red", due: "2027-03-31", quantity: 900)
    replan("--sheet 250x200mm --sheets-per-day 20")
    expect not warnings().contains("DIARY.txt")
    expect by_job(diary()) == """
      Late: ann, ready 2027-03-04
      2027-03-01: 480 min, 0 washes
        red: 20 sheets of <ann>
      2027-03-02: 96 min, 0 washes
        red: 4 sheets of <ann>
      """
  })
}

test "a run in printing/ is only booked once it has at most 250 lots left" {
  with_studio(() => {
    run = take_two_days()
    replan("--sheets-per-day 8")
    expect warnings() == "DIARY.txt leaves out \"{run}\", since it has over 250 lots.\n"
    expect diary() == "nothing\n"

    write_file("studio/{run}/printed.txt", "black")
    replan("--sheets-per-day 8")
    expect warnings() == "" and booked_lots() == List.filled(250, Text("red: 8 sheets of <ann>"))
  })
}

test "runs that their last day can't hold are proposed, unless washing is quick enough" {
  with_studio(() => {
    drop_ten_inks("2027-03-04")
    replan()
    expect jobs_in("waiting") == "a b c d e f g h" and jobs_in("proposed") == "i j"
    expect diary_outline() == ["2027-03-01: 72 min, 1 wash", "2027-03-02: 468 min, 7 washes"]
    expect booked_lots()[..2] == ["i: 24 sheets of <i>", "j: 24 sheets of <j>"]
    expect status().count("start by 2027-03-02: {busy_reason}\n") == 2
    expect read_file("studio/WARNINGS.txt") is none

    before = contents("waiting") + contents("proposed")
    (option, minutes) = each(("--wash-minutes 10", 420), ("--setup-minutes 0", 330))
    replan(option)
    expect contents("waiting") == before and jobs_in("proposed") == ""
    expect diary_outline() == ["2027-03-02: {minutes} min, 9 washes"]
  })
}

test "runs that are late because the press is busy have warnings, until there's room" {
  with_studio(() => {
    drop_ten_inks("2027-03-03")
    replan()
    expect jobs_in("proposed") == "a b c d e f g h i j"
    expect status().count("today is its last day to start") == 10
    expect by_job(warnings()).lines() == [busy_warning("i"), busy_warning("j")]
    expect by_job(diary()).lines()[..4] == [
      "Late: i, ready 2027-03-04",
      "Late: j, ready 2027-03-04",
      "2027-03-01: 468 min, 7 washes",
      "  a: 24 sheets of <a>",
    ]

    expect by_job(diary())
      .ends_with("2027-03-02: 72 min, 1 wash\n  i: 24 sheets of <i>\n  j: 24 sheets of <j>")

    _ = drag(runs_in("proposed")[0], "done")
    replan()
    expect by_job(warnings()) == busy_warning("j")
    expect by_job(diary()).starts_with("Late: j, ready 2027-03-04\n2027-03-01: ")
    expect by_job(diary()).ends_with("<i>\n2027-03-02: 6 min, 0 washes\n  j: 24 sheets of <j>")
  })
}

test "a short run is proposed early if a long one needs its days" {
  with_studio(() => {
    drop_cards("ann", due: "2027-03-08", quantity: 94_500)
    drop_cards("bo", inks: "red", due: "2027-03-05")
    replan()
    expect jobs_in("waiting") == "ann" and jobs_in("proposed") == "bo"
    expect status().contains("of bo\n    start by 2027-03-03: {busy_reason}\n")
    expect by_job(diary()) == """
      2027-03-01: 6 min, 0 washes
        red: 24 sheets of <bo>
      2027-03-02: 480 min, 0 washes
        black: 2,000 sheets of <ann>
      2027-03-03: 480 min, 0 washes
        black: 2,000 sheets of <ann>
      2027-03-04: 120 min, 0 washes
        black: 500 sheets of <ann>
      """
  })
}

test "a run that's crowded out by one in printing/ waits again once an ink is marked as printed" {
  with_studio(() => {
    run = take_two_days()
    drop_cards("bo", inks: "gold", due: "2027-03-04")
    replan()
    expect jobs_in("proposed") == "bo" and by_job(warnings()) == busy_warning("bo")
    expect by_job(diary()) == """
      Late: bo, ready 2027-03-05
      2027-03-01: 480 min, 0 washes
        black: 2,000 sheets of <ann>
      2027-03-02: 480 min, 0 washes
        red: 2,000 sheets of <ann>
      2027-03-03: 6 min, 0 washes
        gold: 24 sheets of <bo>
      """

    write_file("studio/{run}/printed.txt", "Black\n")
    replan()
    expect jobs_in("waiting") == "bo" and read_file("studio/WARNINGS.txt") is none
    expect by_job(diary()) == """
      2027-03-01: 480 min, 0 washes
        red: 2,000 sheets of <ann>
      2027-03-02: 6 min, 0 washes
        gold: 24 sheets of <bo>
      """

    write_file("studio/{run}/printed.txt", "Black\ngreen\n")
    before = (diary(), contents("waiting"), contents("printing"))
    replan()
    expect (diary(), contents("waiting"), contents("printing")) == before
    expect warnings()
      == "The line \"green\" of \"{run}/printed.txt\" is skipped, since it isn't one of the run's inks.\n"
  })
}

test "of the jobs that share a run, only those that miss their own due dates are late" {
  with_studio(() => {
    _ = take_two_days()
    drop_cards("bo", inks: "gold", due: "2027-03-05")
    drop_cards("cy", inks: "gold", due: "2027-03-04")
    drop_cards("di", inks: "gold", due: "2027-03-03")
    replan()
    expect diary_outline()[..3] == [
      "Late: cy, ready 2027-03-05",
      "Late: di, ready 2027-03-05",
      "2027-03-01: 480 min, 0 washes",
    ]

    expect by_job(warnings())
      == `The press is too busy for run "<bo+cy+di>", so "cy", "di" will be late. See DIARY.txt.`
  })
}
