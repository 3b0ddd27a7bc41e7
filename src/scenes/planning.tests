// The runs in waiting/ and proposed/ follow the orders, and STATUS.txt says what's there.
import file_details
import server/scenarios {
  CommandResult, main_host, move_clock, read_file, remove_file, run_command, write_file,
}
import ../samples { note_text }
import ./helpers {
  all_jobs, by_hand, contents, copy_files, drag, drop_cards, drop_order, inked_reason,
  interrupt_pass, is_status_true, jobs_in, listed_under, move, outdated_proposal, replan, runs_in,
  status, take_a_run, take_two_days, vanished_warning, warnings, with_studio, without_digests,
}

with scenarios

test "the status says which runs are proposed and which wait, and why" {
  with_studio(() => {
    drop_order("ann")
    drop_order("bo", note_text(quantity: 250))
    drop_order("cy", note_text(inks: "red", due: "2027-03-03"))
    replan()
    expect without_digests(status()) == """
      The plan on 2027-03-01

      Printing
        nothing

      Proposed
        2027-03-01 red on cotton
          22 sheets of cy
          start by 2027-03-01: today is its last day to start

      Waiting
        2027-03-17 black on cotton
          34 sheets of ann, bo
          start by 2027-03-17: there is room and time for more jobs
      """
  })
}

test "a run's folder has its ticket, its drawing and a copy of its artwork" {
  with_studio(() => {
    drop_order("ann")
    write_file("studio/orders/ann/plates/black.pdf", "a plate")
    replan()
    [run] = runs_in("waiting") else panic("there's one run")
    expect by_hand(top => top.list_names(run)) == ["artwork", "run.json", "sheet.svg", "ticket.txt"]
    expect read_file("studio/{run}/artwork/ann/plates/black.pdf") == "a plate"
    expect run_command("studio --once") == CommandResult {}
  })
}

test "a run is replanned as orders come, change and go" {
  with_studio(() => {
    drop_order("ann")
    replan()
    drop_order("bo")
    replan()
    expect jobs_in("waiting") == "ann+bo"

    drop_order("bo", note_text(inks: "red", due: "2027-03-02"))
    write_file("studio/orders/ann/art.pdf", "revised")
    replan()
    expect jobs_in("waiting") == "ann" and jobs_in("proposed") == "bo"
    expect read_file("studio/{runs_in("waiting")[0]}/artwork/ann/art.pdf") == "revised"

    by_hand(top => top.remove_tree("orders/bo"))
    remove_file("studio/orders/ann/note.txt")
    replan()
    expect jobs_in("waiting") == "" and jobs_in("proposed") == ""
    expect runs_in(".pressruns/scratch") == []
  })
}

test "a run that's copied to the other shelf, or given another run's name, ends up there once" {
  with_studio(() => {
    drop_order("ann")
    drop_order("cy", note_text(inks: "red"))
    replan()
    before = contents("waiting")
    [black, red] = runs_in("waiting") else panic("there are two runs")
    if each(true, false) {
      copy_files("waiting", "proposed")
    } else {
      by_hand(top => top.remove_tree(red))
      move(black, red)
    }

    replan()
    expect contents("waiting") == before and jobs_in("proposed") == ""
  })
}

test "a run that's renamed on its shelf is replaced, whatever its new name" {
  with_studio(() => {
    drop_order("ann")
    replan()
    before = contents("waiting")
    move(runs_in("waiting")[0], "waiting/{each("job", "job~", ".job")}")
    replan()
    expect contents("waiting") == before and warnings() == ""
  })
}

test "a damaged run is made again, and other people's files are left alone" {
  with_studio(() => {
    drop_order("ann")
    replan()
    run = runs_in("waiting")[0]
    path = "studio/{run}/{each("run.json", "ticket.txt", "sheet.svg", "artwork/ann/art.pdf")}"
    whole = read_file(path)
    is_removed = each(true, false)
    if is_removed { remove_file(path) } else { write_file(path, "scribble") }
    write_file("studio/proposed/lunch/menu.txt", "soup")
    replan()
    expect read_file(path) == whole and read_file("studio/proposed/lunch/menu.txt") == "soup"
    owed = if is_removed { vanished_warning("ann", run) } else { "" }
    expect warnings() == "{owed}\"proposed/lunch\" isn't a run, and has been left alone.\n"
  })
}

test "a run in printing/ hurries others with its inks, and one in done/ doesn't" {
  with_studio(() => {
    run = take_a_run()
    drop_order("cy")
    replan()
    expect jobs_in("proposed") == "cy"
    _ = drag(run, "done")
    replan()
    expect jobs_in("waiting") == "cy"
  })
}

test "an ink that's marked as printed no longer hurries other runs" {
  with_studio(() => {
    drop_cards("ann", inks: "black, red")
    replan()
    run = drag(runs_in("waiting")[0], "printing")
    drop_cards("bo", paper: "Kraft")
    drop_cards("cy", inks: "red", paper: "Kraft")
    replan()
    expect jobs_in("proposed") == "bo cy" and status().count(inked_reason) == 2

    write_file("studio/{run}/printed.txt", "black\n")
    replan()
    expect jobs_in("waiting") == "bo" and jobs_in("proposed") == "cy"

    write_file("studio/{run}/printed.txt", "black\nred\n")
    replan()
    expect jobs_in("waiting") == "bo cy" and jobs_in("proposed") == "" and warnings() == ""
  })
}

test "a run in printing/ only hurries one whose inks it has all still to print, booked or not" {
  with_studio(() => {
    run = take_two_days()
    drop_cards("bo", inks: "black, red", paper: "Kraft")
    drop_cards("cy", inks: "red", paper: "Kraft")
    copy_files(run, "printing/spare")
    copies: List<Text> = [run, "printing/spare"]
    trouble = each("none", "no ticket", "too many lots")
    if trouble == "no ticket" {
      for path in copies { remove_file("studio/{path}/ticket.txt") }
    }

    options = if trouble == "too many lots" { "--sheets-per-day 7" } else { "" }
    replan(options)
    expect jobs_in("proposed") == "bo cy" and status().count(inked_reason) == 2

    write_file("studio/{copies[each(0, 1)]}/printed.txt", "black")
    replan(options)
    expect jobs_in("waiting") == "bo" and jobs_in("proposed") == "cy"
    expect warnings().contains("DIARY.txt leaves out") == (trouble != "none")
  })
}

test "whatever keeps a run out of its folder, it's held up, and its warning says how urgent it is" {
  with_studio(() => {
    drop_order("ann")
    drop_order("bo")
    drop_order("cy", note_text(inks: "red", due: "2027-04-30"))
    replan()
    [run, other] = runs_in("waiting") else panic("there are two runs")
    (days, urgency) = each(
      (15, "is 2027-03-17."),
      (16, "is today, 2027-03-17."),
      (17, "has passed: it was 2027-03-17."),
    )

    move_clock(24h * days)
    match each("misplaced", "full disk", "read-only", "name taken", "damaged") {
      "misplaced" => _ = drag(run, "proposed/later")
      "full disk" => {
        for job in ["ann", "bo"] {
          write_file("studio/orders/{job}/art.pdf", job.repeat(50_000))
        }

        main_host().edit_disk(disk => disk.free_bytes = 10_000)
      }
      "read-only" => {
        write_file("studio/orders/ann/art.pdf", "revised")
        by_hand(top => file_details.set_metadata(top, "waiting", mode: 0o555))
      }
      "name taken" => {
        by_hand(top => top.remove_tree(run))
        move(other, run)
        by_hand(top => file_details.set_metadata(top, "waiting", mode: 0o555))
      }
      else => {
        remove_file("studio/{run}/ticket.txt")
        _ = drag(other, run)
      }
    }

    expect run_command("studio --once").exit_code == 1 and is_status_true()
    name = listed_under("Held up").first() else ""
    expect warnings().lines().any(line => {
      line.starts_with("Run \"{name}\" of ann, bo ")
        and line.ends_with("Its last day to start {urgency}")
    })
  })
}

test "a run that can't be withdrawn holds up only the runs that share its jobs" {
  with_studio(() => {
    run = outdated_proposal()
    drop_order("cy", note_text(inks: "red"))
    by_hand(top => file_details.set_metadata(top, "proposed", mode: 0o555))
    expect run_command("studio --once").exit_code == 1
    expect all_jobs() == ["ann", "cy"]
    expect warnings().contains("Don't print \"{run}\"")
  })
}

test "an unusable order's run that can't be withdrawn gets a warning, and holds up no other" {
  with_studio(() => {
    run = outdated_proposal()
    remove_file("studio/orders/ann/art.pdf")
    by_hand(top => file_details.set_metadata(top, "proposed", mode: 0o555))
    expect run_command("studio --once").exit_code == 1
    expect jobs_in("proposed") == "ann" and jobs_in("waiting") == "bo"
    expect warnings().contains("Order \"ann\" can't be planned")
    expect warnings().contains("Don't print \"{run}\"")
  })
}

test "whenever a run is dragged away before STATUS.txt is written, the status is still true" {
  set_time_limit(120s)
  with_studio(() => {
    drop_order("cy", note_text(inks: "red"))
    _ = outdated_proposal()
    shelf = each("waiting", "proposed")
    (_, status_then) = interrupt_pass(() => {
      for run in runs_in(shelf) { _ = drag(run, "desk") }
      status()
    })

    expect is_status_true() or status_then == status()
  })
}
