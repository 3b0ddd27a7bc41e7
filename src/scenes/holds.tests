// A job on hold isn't proposed or booked before its day.
import server/scenarios { move_clock, read_file, start_command, wait }
import ../samples { note_text }
import ./helpers {
  all_jobs, by_hand, by_job, contents, diary, diary_outline, drag, drop_cards, drop_order,
  full_sheet, inked_reason, is_status_true, jobs_in, listed_under, replan, runs_in, status,
  take_two_days, today, warnings, with_studio,
}

with scenarios

fn ticket_of(run: Str) -> Text {
  read_file("studio/{run}/ticket.txt") else panic("a run has one")
}

fn withheld_warning(job: Str, hold: Str, urgency: Str) -> Text {
  "Run \"{listed_under("Held up")[0]}\" of {job} is on hold until {hold}, and the diary can't finish "
    + "it on time, so it has no folder until then. To print it sooner, change its hold line. "
    + "Its last day to start {urgency}\n"
}

test "a job on hold waits though its ink is on the press, until its hold line is removed" {
  with_studio(() => {
    drop_cards("ann", lines: "hold: 2027-03-10")
    drop_cards("bo", due: "2027-03-03", paper: "Kraft")
    replan()
    expect jobs_in("proposed") == "bo" and jobs_in("waiting") == "ann"
    expect by_job(diary()) == """
      2027-03-01: 6 min, 0 washes
        black: 24 sheets of <bo>
      2027-03-17: 6 min, 0 washes
        black: 24 sheets of <ann>
      """

    expect status().contains("of ann\n    start by 2027-03-17: on hold until 2027-03-10\n")
    ticket = ticket_of(runs_in("waiting")[0])
    expect ticket.contains("due 2027-03-19\n   hold until 2027-03-10\n") and not ticket.has('>')
    expect read_file("studio/WARNINGS.txt") is none

    drop_cards("ann")
    replan()
    expect jobs_in("proposed") == "bo ann" and jobs_in("waiting") == ""
    expect status().contains("of ann\n    start by 2027-03-17: {inked_reason}\n")
  })
}

test "a full sheet on hold waits, and on its day the same run is proposed" {
  with_studio(() => {
    drop_cards("ann", size: full_sheet, lines: "Hold: 2027-03-10")
    _ = start_command("studio")
    wait(10s)
    expect jobs_in("waiting") == "ann"
    before = contents("waiting")

    move_clock(24h * 8 + 14h + 50m)  // It's 23:50 on the 9th.
    wait(8m)
    expect status().starts_with("The plan on 2027-03-09") and contents("waiting") == before

    wait(4m)
    expect contents("proposed") == before and jobs_in("waiting") == ""
    expect status().contains(": its sheet is full\n") and warnings() == ""
  })
}

test "a hold whose day has come is only a line on the ticket" {
  with_studio(() => {
    day = each(today, "2027-02-10")
    drop_cards("ann", size: full_sheet, lines: "hold: {day}")
    replan()
    expect jobs_in("proposed") == "ann" and status().contains(": its sheet is full\n")
    expect ticket_of(runs_in("proposed")[0]).contains("\n   hold until {day}\n")
  })
}

test "a hold line adds an ending to its run's name, even once it has ended" {
  with_studio(() => {
    (line, ending) =
      each(("", ""), ("hold: 2027-03-10", "-787bcc207d"), ("hold: 2027-01-04", "-b88c08951c"))
    drop_cards("ann", lines: line)
    replan()
    expect runs_in("waiting") == ["waiting/2027-03-17 black on cotton 300 b96cab0e89{ending}"]
  })
}

test "a run on hold may be dragged to printing/, where it's booked like any other" {
  with_studio(() => {
    drop_cards("ann", lines: "hold: 2027-03-10")
    replan()
    _ = drag(runs_in("waiting")[0], "printing")
    replan()
    expect listed_under("Printing").size == 1 and all_jobs() == ["ann"]
    expect by_job(diary()) == "2027-03-01: 6 min, 0 washes\n  black: 24 sheets of <ann>"
    expect read_file("studio/WARNINGS.txt") is none
  })
}

test "a shared run is on hold until the latest hold of its jobs" {
  with_studio(() => {
    drop_cards("ann", lines: "hold: 2027-03-08")
    drop_cards("bo", lines: "hold: 2027-03-10")
    drop_cards("cy")
    replan()
    run = "72 sheets of ann, bo, cy\n    start by 2027-03-17"
    expect jobs_in("waiting") == "ann+bo+cy"
    expect status().contains("{run}: on hold until 2027-03-10\n")

    drop_cards("bo", lines: "hold: 2027-03-04")
    replan()
    expect jobs_in("waiting") == "ann+bo+cy" and warnings() == ""
    expect status().contains("{run}: on hold until 2027-03-08\n")
    expect ticket_of(runs_in("waiting")[0]).contains("hold until 2027-03-04")
  })
}

test "a proposed run is taken back when one of its jobs is put on hold, and an urgent one goes on" {
  with_studio(() => {
    drop_cards("ann")
    drop_cards("bo", due: "2027-03-03")
    replan()
    expect jobs_in("proposed") == "ann+bo"

    drop_cards("ann", lines: "hold: 2027-03-10")
    replan()
    expect jobs_in("proposed") == "bo" and jobs_in("waiting") == "ann"
    _ = drag(runs_in("waiting")[0], "proposed")
    replan()
    expect jobs_in("proposed") == "bo" and jobs_in("waiting") == "ann" and warnings() == ""
  })
}

test "a job that its own hold makes late is neither proposed nor waiting, and has a warning" {
  with_studio(() => {
    drop_cards("ann", lines: "hold: 2027-03-19")
    drop_cards("bo", due: "2027-03-31")
    (days, urgency) = each(
      (0, "is 2027-03-17."),
      (16, "is today, 2027-03-17."),
      (17, "has passed: it was 2027-03-17."),
    )

    move_clock(24h * days)
    replan()
    expect jobs_in("waiting") == "bo" and jobs_in("proposed") == "" and is_status_true()
    expect status().ends_with("of ann\n    start by 2027-03-17: on hold until 2027-03-19\n")
    expect warnings() == withheld_warning("ann", "2027-03-19", urgency)
    expect diary_outline()[..2] == ["Late: ann, ready 2027-03-23", "2027-03-19: 6 min, 0 washes"]

    move_clock(24h * (18 - days))
    replan()
    expect jobs_in("proposed") == "ann+bo" and warnings() == ""
  })
}

test "a run on hold leaves waiting/ while the press is too busy for it, and hasn't vanished" {
  with_studio(() => {
    drop_cards("ann", due: "2027-03-04", lines: "hold: 2027-03-02")
    replan()
    before = contents("waiting")
    expect jobs_in("waiting") == "ann"

    run = take_two_days("bo")
    replan()
    expect all_jobs() == ["bo"] and is_status_true()
    expect warnings()
      == "The press is too busy for run \"{listed_under("Held up")[0]}\", so \"ann\" will be late. See DIARY.txt.\n"
        + withheld_warning("ann", "2027-03-02", "is 2027-03-02.")

    _ = drag(run, "done")
    replan()
    expect contents("waiting") == before and warnings() == ""
  })
}

test "a job isn't made late by sharing with one on hold, when the press is busy after the hold" {
  with_studio(() => {
    // Di's run has the same hold as ann's and is booked first. It takes all of their only day.
    drop_cards("di", inks: "amber", due: "2027-03-05", quantity: 42_000, lines: "hold: 2027-03-03")
    is_late = each(true, false)
    drop_cards(
      "ann",
      due: if is_late { "2027-03-05" } else { "2027-03-31" },
      lines: "hold: 2027-03-03",
    )
    drop_cards("bo", due: "2027-03-05")
    drop_cards("cy", due: "2027-03-05")
    replan()
    expect status().contains("Held up\n  2027-03-03 black") == is_late
    expect jobs_in("waiting") == if is_late { "di bo+cy" } else { "di bo+cy ann" }
    expect diary().count("Late: ") == if is_late { 1 } else { 0 }
    expect by_job(diary()).contains("2027-03-02: 12 min, 0 washes\n  black: 50 sheets of <bo+cy>\n")

    by_hand(top => top.remove_tree("orders/di"))
    replan()
    expect jobs_in("waiting") == "ann+bo+cy" and warnings() == ""
  })
}

test "posters that could go sooner make way for a job on hold, until its hold has ended" {
  with_studio(() => {
    drop_cards("ann", lines: "hold: 2027-03-17")
    drop_order("big", note_text(full_sheet, "Cotton 300", "aqua", 4_000))
    replan()
    expect jobs_in("waiting") == "ann" and jobs_in("proposed") == "big"
    expect status().contains(": its sheet is full\n") and read_file("studio/WARNINGS.txt") is none
    expect by_job(diary()) == """
      2027-03-15: 480 min, 0 washes
        aqua: 2,000 sheets of <big>
      2027-03-16: 480 min, 0 washes
        aqua: 2,000 sheets of <big>
      2027-03-17: 6 min, 0 washes
        black: 24 sheets of <ann>
      """

    drop_cards("ann", lines: each("hold: {today}", ""))
    replan()
    expect by_job(diary()) == """
      2027-03-15: 6 min, 0 washes
        black: 24 sheets of <ann>
      2027-03-16: 480 min, 0 washes
        aqua: 2,000 sheets of <big>
      2027-03-17: 480 min, 0 washes
        aqua: 2,000 sheets of <big>
      """
  })
}

test "the run with the latest hold is booked first" {
  with_studio(() => {
    drop_cards("ann", inks: "red", quantity: 42_000, lines: "hold: 2027-03-17")
    drop_cards("bo", lines: "hold: 2027-03-15")
    drop_cards("cy", inks: "aqua", quantity: 42_000)
    replan()
    expect jobs_in("waiting") == "cy bo ann" and read_file("studio/WARNINGS.txt") is none
    expect by_job(diary()) == """
      2027-03-15: 480 min, 0 washes
        aqua: 2,000 sheets of <cy>
      2027-03-16: 6 min, 0 washes
        black: 24 sheets of <bo>
      2027-03-17: 480 min, 0 washes
        red: 2,000 sheets of <ann>
      """
  })
}
