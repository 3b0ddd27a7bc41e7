// A run that's found in printing/ or done/ is frozen, and its jobs are never planned again.
import file_details
import server/scenarios { main_host, move_clock, read_file, remove_file, run_command, write_file }
import ../samples { note_text }
import ./helpers {
  all_jobs, by_hand, contents, copy_files, diary, drag, drop_cards, drop_order, interrupt_pass,
  jobs_among, jobs_in, max_idle_operations, move, name_of, outdated_proposal, replan, runs_in,
  status, take_a_run, vanished_warning, warnings, with_studio,
}

with scenarios

test "a frozen run stays as it is, and later edits get warnings" {
  with_studio(() => {
    run = take_a_run()
    before = contents("printing")
    if each(true, false) { replan() }
    expect warnings() == ""

    drop_order("ann", note_text(quantity: 900))
    by_hand(top => top.remove_tree("orders/bo"))
    drop_order("cy")
    replan("--sheet 18x12in")
    expect contents("printing") == before
    expect jobs_in("proposed") == "cy" and jobs_in("waiting") == ""
    expect status().contains("Printing\n  2027-03-17 black on cotton")
    [gone, edited] = warnings().lines() else panic("there are two warnings")
    expect gone == "Order \"bo\" is gone from orders/, but is still in \"{run}\"."
    expect edited.contains("\"ann\" was edited") and edited.contains("was 500 and is now 900")

    drop_order("ann")
    drop_order("bo")
    replan()
    expect warnings() == ""
  })
}

test "a job stays printed when its run is renamed, filed or deleted" {
  with_studio(() => {
    run = take_a_run()
    match each(0..3) {
      0 => by_hand(top => top.rename(run, "printing/Monday"))
      1 => _ = drag(run, "done")
      else => {
        replan()
        by_hand(top => top.remove_tree(run))
      }
    }

    replan()
    expect jobs_in("proposed") == "" and jobs_in("waiting") == "" and warnings() == ""
  })
}

test "a run is frozen at any depth in printing/ or done/, and under any name" {
  with_studio(() => {
    folder = each("printing", "done")
    name = each("january/cards", "2027/week 9/cards", "job~", ".job", "old~/cards", "artwork")
    move(take_a_run(), "{folder}/{name}")
    replan()
    expect jobs_in("proposed") == "" and jobs_in("waiting") == "" and warnings() == ""
    expect status().contains("Printing\n  {if folder == "done" { "nothing" } else { name }}\n")

    by_hand(top => top.remove_tree("{folder}/{name}"))
    drop_order("ann", note_text(quantity: 900))
    replan()
    expect jobs_in("waiting") == "" and warnings().contains("\"ann\" was edited")
  })
}

test "a run that's dropped into another in printing/ is frozen, with a warning" {
  with_studio(() => {
    outer = take_a_run()
    drop_order("cy", note_text(inks: "red"))
    replan()
    inner = drag(runs_in("waiting")[0], outer)
    replan()
    expect jobs_in("waiting") == ""
    expect warnings() == "\"{inner}\" is inside another run, where it may be overlooked.\n"
  })
}

test "a manifest in a client's artwork freezes nothing, even in half a run" {
  with_studio(() => {
    drop_order("ann")
    replan()
    manifest = read_file("studio/{runs_in("waiting")[0]}/run.json") else panic("a run has one")
    drop_order("cy", note_text(inks: "red", due: "2027-03-03"))
    write_file("studio/orders/cy/run.json", manifest)
    replan()
    run = drag(runs_in("proposed")[0], "printing")
    if each(true, false) { remove_file("studio/{run}/run.json") }
    replan()
    expect jobs_in("waiting") == "ann"
  })
}

test "beside the runs in a folder of printing/, what isn't a run gets a warning" {
  with_studio(() => {
    run = drag(take_a_run(), "printing/monday")
    for path in ["{run}/proof.jpg", "printing/monday/.DS_Store", "printing/monday/lunch/menu.txt"] {
      write_file("studio/{path}", "")
    }

    replan()
    expect warnings()
      == "\"printing/monday/lunch\" has no readable run.json, so it freezes nothing.\n"
  })
}

test "in done/, only what may be hiding a run gets a warning" {
  with_studio(() => {
    write_file("studio/done/invoices/january.pdf", "")
    replan()
    expect warnings() == ""

    run = drag(take_a_run(), "done/january")
    path = match each(0..3) {
      0 => {
        write_file("studio/{run}/run.json", "scribble")
        run
      }
      1 => {
        by_hand(top => file_details.set_metadata(top, "done/january", mode: 0o000))
        "done/january"
      }
      else => {
        by_hand(top => top.rename("done/january", "archive"))
        main_host().run_function(() => {
          file_details.make_symlink("../archive", "studio/done/january") catch e { panic("{e}") }
        })

        "done/january"
      }
    }

    replan()
    losses = vanished_warning("ann", run) + vanished_warning("bo", run)
    expect warnings() == "\"{path}\" has no readable run.json, so it freezes nothing.\n{losses}"
  })
}

test "a frozen run that's dragged back is neither changed nor replanned" {
  with_studio(() => {
    run = take_a_run()
    drop_order("cy", note_text(inks: "red"))
    replan()

    // Another run that the printer has mustn't pass for a copy of this one.
    if each(false, true) {
      _ = drag(runs_in("waiting")[0], "printing")
    } else {
      by_hand(top => top.remove_tree("orders/cy"))
    }

    back = drag(run, "proposed")
    before = contents("proposed")
    drop_order("ann", note_text(quantity: 900))
    replan()
    expect contents("proposed") == before and jobs_in("waiting") == ""
    expect warnings().contains("\"{back}\" is frozen, and stays so.")
  })
}

test "a run that's copied into printing/ is withdrawn once the copy is whole" {
  with_studio(() => {
    drop_order("ann")
    replan()
    for (name, text) in contents("waiting").reversed() {
      expect jobs_in("waiting") == "ann"
      write_file("studio/printing/{name}", text)
      replan()
    }

    expect jobs_in("waiting") == "" and jobs_in("proposed") == "" and warnings() == ""

    run = runs_in("printing")[0]
    copy_files(run, "printing/copy of {name_of(run)}")
    replan()
    expect warnings().contains("are the same run. Print only one.")
  })
}

test "a run that's damaged in printing/ gets a warning, and stays frozen" {
  with_studio(() => {
    run = take_a_run()
    file = each("ticket.txt", "sheet.svg", "artwork/bo/art.pdf")
    path = "studio/{run}/{file}"
    if each(true, false) { remove_file(path) } else { write_file(path, "scribble") }
    replan()
    damage = "\"{run}\" isn't as it was proposed: {file} is missing or has changed.\n"
    unbooked = "DIARY.txt leaves out \"{run}\", since its sheets can't be told from its ticket.\n"
    expect warnings() == if file == "ticket.txt" { damage + unbooked } else { damage }
    expect (diary() == "nothing\n") == (file == "ticket.txt")
    expect jobs_in("waiting") == "" and jobs_in("proposed") == ""
  })
}

test "of two runs with a job that are first seen together, the one in done/ keeps it" {
  with_studio(() => {
    stray = drag(take_a_run(), "desk")
    by_hand(top => top.remove_tree("orders/bo"))
    replan()
    run = drag(runs_in("waiting")[0], "printing")
    name = drag(stray, "done").trim_prefix("done/")
    replan()
    expect warnings()
      == "\"{run}\" would print \"ann\" twice: that job belongs to run \"{name}\".\n"
  })
}

test "an old run that turns up in printing/ doesn't take a job from a frozen one" {
  with_studio(() => {
    stray = drag(take_a_run(), "desk")
    drop_order("bo", note_text(inks: "red"))
    replan()
    _ = drag(runs_in("waiting")[0], "printing")
    replan()
    run = drag(stray, "printing")
    replan()
    expect warnings().contains("\"{run}\" would print \"ann\" twice")
    expect warnings().contains("inks was black and is now red")
    expect jobs_in("waiting") == "" and jobs_in("proposed") == ""
  })
}

test "a run in printing/ gets a warning if done/ has any of its jobs" {
  with_studio(() => {
    stray = drag(take_a_run(), "desk")
    is_revised = each(false, true)
    if is_revised { by_hand(top => top.remove_tree("orders/bo")) }
    replan()
    run = drag(runs_in("waiting")[0], "printing")
    replan()
    filed = drag(stray, "done/january")
    replan()
    expect warnings()
      == if is_revised {
        "\"{run}\" would print \"ann\" twice: that job is also in \"{filed}\".\n"
      } else {
        "\"{run}\" and \"{filed}\" are the same run. Print only one.\n"
      }
  })
}

test "a damaged record stops the planning, and is kept" {
  with_studio(() => {
    run = take_a_run()
    replan()
    by_hand(top => top.remove_tree(run))
    write_file("studio/.pressruns/frozen.json", "\{\"jobs\":")
    result = run_command("studio --once")
    expect result.exit_code == 1 and result.stderr.contains("frozen.json is damaged")
    expect jobs_in("waiting") == "" and read_file("studio/.pressruns/frozen.json") == "\{\"jobs\":"
  })
}

test "planning stops if the record, printing/ or done/ can't be read" {
  with_studio(() => {
    run = take_a_run()
    path = each(".pressruns/frozen.json", "printing", "done")
    if path == "done" { _ = drag(run, "done") }
    if path == ".pressruns/frozen.json" {
      replan()
      by_hand(top => top.remove_tree(run))
    }

    by_hand(top => file_details.set_metadata(top, path, mode: 0o000))
    expect run_command("studio --once").exit_code == 1 and warnings().contains("planning failed")
    expect jobs_in("waiting") == "" and jobs_in("proposed") == ""
  })
}

test "a missing record is made again from printing/ and done/" {
  with_studio(() => {
    _ = drag(take_a_run(), each("printing/monday", "done/january"))
    replan()
    record = read_file("studio/.pressruns/frozen.json")
    remove_file("studio/.pressruns/frozen.json")
    replan()
    expect read_file("studio/.pressruns/frozen.json") == record and jobs_in("waiting") == ""
  })
}

test "if .pressruns/ is lost, only the jobs whose runs can still be found stay frozen" {
  with_studio(() => {
    drop_cards("ann")
    drop_cards("bo", inks: "gold")
    replan()
    [anns, bos] = runs_in("waiting").map(run => drag(run, "printing")) else panic("there are two")
    replan()
    by_hand(top => top.remove_tree(anns))
    copy_files(drag(bos, "done"), "done/spare")
    replan()
    expect all_jobs() == [] and read_file("studio/WARNINGS.txt") is none

    by_hand(top => top.remove_tree(".pressruns"))
    replan()
    expect jobs_in("waiting") == "ann" and all_jobs() == ["ann"]
    expect read_file("studio/WARNINGS.txt") is none
  })
}

test "whenever the printer drags a run during a pass, it's whole, and no job is in two runs" {
  set_time_limit(120s)
  with_studio(() => {
    run = outdated_proposal()
    before = contents(run)
    (result, dragged) = interrupt_pass(() => if runs_in("proposed").has(run) {
      some(drag(run, "printing"))
    } else {
      none
    })

    expect result.exit_code == 0 and all_jobs() == ["ann", "bo"]
    if dragged is some(some(path)) {
      expect contents(path) == before and jobs_in("proposed") == "bo"
    } else {
      expect jobs_in("proposed") == "ann+bo"
    }
  })
}

test "whenever the printer drags a whole shelf during a pass, printing/ has just what was dragged" {
  set_time_limit(120s)
  with_studio(() => {
    // The pass has one run to withdraw, one to move from waiting/ to proposed/, and one to make.
    drop_order("cy", note_text(inks: "red", due: "2027-03-04"))
    _ = outdated_proposal()
    move_clock(24h)
    shelf = each("waiting", "proposed")
    (result, dragged) = interrupt_pass(() => contents(drag(shelf, "printing")))
    taken = "printing/{shelf}"
    if dragged is some(files) { expect contents(taken) == files }
    expect result.exit_code == 0
    expect jobs_among(["waiting", "proposed", taken]) == ["ann", "bo", "cy"]
  })
}

test "whenever the printer moves a taken run during a pass, it's frozen" {
  set_time_limit(120s)
  with_studio(() => {
    (from, to) = each(("printing/tuesday", "printing/monday"), ("done", "printing"))
    run = drag(take_a_run(), from)
    by_hand(top => top.make_folders(to))
    (result, moved) = interrupt_pass(operations: max_idle_operations, () => drag(run, to))
    expect result.exit_code == 0 and jobs_in("waiting") == "" and jobs_in("proposed") == ""
    expect not warnings().contains("DIARY.txt")
    expect from == "done" or diary().contains("black: 46 sheets")
  })
}
