// The jobs of a run that's taken away, whole or in part, are only offered again with a warning.
import server/scenarios {
  power_loss, read_file, remove_file, run_command, start_command, wait, write_file,
}
import ../samples { note_text }
import ./helpers {
  all_jobs, by_hand, contents, copy_files, drag, drop_cards, drop_order, full_sheet, interrupt_pass,
  is_status_true, jobs_in, listed_under, max_idle_operations, move, replan, runs_in, today,
  vanished_warning, warnings, with_studio,
}

with scenarios

const run_parts: List<Text> = ["run.json", "artwork", "sheet.svg", "ticket.txt"]

type Mishap = intact | changed | taken

const run_files: List<Text> = [
  "run.json", "ticket.txt", "sheet.svg", "artwork/ann/art.pdf", "artwork/bo/plates/red.pdf",
]

// Drags each run in waiting/ to the desk, and returns the warnings that ann's job is owed for that.
fn drag_away_waiting() -> Text {
  runs_in("waiting").map(run => vanished_warning("ann", drag(run, "desk"))).join("")
}

// Returns the path of a run that's proposed because its sheet is full.
fn propose_posters() -> Text {
  drop_cards("ann", size: full_sheet)
  replan()
  runs_in("proposed")[0]
}

test "the jobs of a run that vanishes have warnings until they're frozen or removed" {
  with_studio(() => {
    for job in ["ann", "bo"] { drop_order(job, note_text(due: today)) }
    replan()
    run = drag(runs_in("proposed")[0], "desk")
    replan()
    both = vanished_warning("ann", run) + vanished_warning("bo", run)
    expect jobs_in("proposed") == "ann+bo" and warnings() == both

    drop_order("ann", note_text(quantity: 600, due: today))
    replan()
    expect warnings() == both

    by_hand(top => top.remove_tree("orders/bo"))
    replan()
    expect warnings() == vanished_warning("ann", run)

    _ = drag(runs_in("proposed")[0], "printing")
    replan()
    expect read_file("studio/WARNINGS.txt") is none
  })
}

test "a run that's taken and deleted has vanished, unless a pass saw it in printing/" {
  with_studio(() => {
    drop_order("ann", note_text(due: today))
    replan()
    run = drag(runs_in("proposed")[0], "printing")
    is_seen = each(false, true)
    if is_seen { replan() }
    by_hand(top => top.remove_tree(run))
    replan()
    expect (jobs_in("proposed"), warnings())
      == if is_seen { ("", "") } else { ("ann", vanished_warning("ann", run)) }
  })
}

test "a run has vanished if only an empty folder or a client's copy of it is left" {
  with_studio(() => {
    drop_order("ann")
    replan()
    [run] = runs_in("waiting") else panic("there's one run")
    if each(true, false) {
      by_hand(top => top.remove_tree(run))
      by_hand(top => top.make_folders(run))
    } else {
      drop_order("cy", note_text(inks: "red"))
      _ = drag(run, "orders/cy")
    }

    replan()
    expect all_jobs().has("ann") and warnings() == vanished_warning("ann", run)
  })
}

test "a run can still vanish after its spare copy is withdrawn, or its receipt is lost" {
  with_studio(() => {
    drop_order("ann")
    replan()
    if each(true, false) {
      copy_files("waiting", "proposed")
    } else {
      by_hand(top => top.remove_tree(".pressruns"))
    }

    replan()
    expect warnings() == ""
    owed = drag_away_waiting()
    replan()
    expect warnings() == owed
  })
}

test "a vanished run's warning outlasts its return and a wrong note, but not the order" {
  with_studio(() => {
    drop_order("ann")
    replan()
    owed = drag_away_waiting()
    drop_order("ann", "hello")
    replan()
    drop_order("ann")
    _ = drag(runs_in("desk")[0], "waiting")
    replan()
    expect warnings() == owed

    by_hand(top => top.remove_tree("orders/ann"))
    replan()
    drop_order("ann")
    replan()
    expect warnings() == ""
  })
}

test "a damaged record of offers stops the planning, and earlier warnings of losses stay" {
  with_studio(() => {
    drop_order("ann")
    replan()
    owed = drag_away_waiting()
    replan()
    _ = drag(runs_in("waiting")[0], "bin")
    path = each(".pressruns/vanished.json", runs_in(".pressruns/offered")[0])
    write_file("studio/{path}", "scribble")
    expect run_command("studio --once").exit_code == 1 and jobs_in("waiting") == ""
    expect warnings().contains("{path} is damaged") and warnings().ends_with(owed)
  })
}

test "a run that lacks a file is made again, with a warning that lasts until it's frozen" {
  with_studio(() => {
    run = propose_posters()
    whole = contents("proposed")
    file = each("run.json", "ticket.txt", "sheet.svg", "artwork/ann/art.pdf")
    move("{run}/{file}", "stick/{file}")
    for _ in 0..2 {
      replan()
      expect contents("proposed") == whole and warnings() == vanished_warning("ann", run)
    }

    _ = drag(run, "printing")
    replan()
    expect read_file("studio/WARNINGS.txt") is none
  })
}

test "a run that's moved away a file at a time, with a pause, has a warning" {
  set_time_limit(120s)
  with_studio(() => {
    run = propose_posters()
    whole = contents("proposed")
    _ = start_command("studio")
    wait(10s)
    var left = copy run_parts
    _ = drag("{run}/{left.remove(each(0..4))}", "stick")
    wait(2s)
    while not left.is_empty() { _ = drag("{run}/{left.remove(each(0..left.size))}", "stick") }
    wait(10s)
    expect contents("proposed") == whole and warnings() == vanished_warning("ann", run)
  })
}

test "a run's jobs have warnings just if one of its files is gone, whatever else has changed" (
  mishaps: [Mishap; 5],
  is_revised: Bool,
  is_on_other_shelf: Bool,
) {
  set_time_limit(120s)
  with_studio(() => {
    for job in ["ann", "bo"] { drop_order(job) }
    write_file("studio/orders/bo/plates/red.pdf", "a plate")
    replan()
    var run = runs_in("waiting")[0]
    if is_on_other_shelf { run = drag(run, "proposed") }
    if is_revised { drop_order("bo", note_text(quantity: 600)) }
    for at, file in run_files {
      match mishaps[at] {
        :intact => {}
        :changed => write_file("studio/{run}/{file}", "scribble")
        :taken => move("{run}/{file}", "stick/{file}")
      }
    }

    replan()
    is_owed = mishaps.has(:taken)
    expect listed_under("Waiting").size == 1 and is_status_true()
    expect ["ann", "bo"].all(job => warnings().contains(vanished_warning(job, run)) == is_owed)
  })
}

test "a run that lacks a file has a warning under any name, out of place, or as a spare copy" {
  with_studio(() => {
    run = propose_posters()
    path = each("proposed/job", "waiting/.job", "waiting/later/job", "{run}/artwork/job")
    copy_files(run, path)
    if not path.starts_with(run) and each(true, false) { by_hand(top => top.remove_tree(run)) }
    remove_file("studio/{path}/{each("ticket.txt", "artwork/ann/art.pdf")}")
    _ = run_command("studio --once")
    expect warnings().contains(vanished_warning("ann", run))
  })
}

test "an outdated run that has lost its run.json has vanished, and its folder is left alone" {
  with_studio(() => {
    drop_cards("ann")
    replan()
    [run] = runs_in("waiting") else panic("there's one run")
    remove_file("studio/{run}/run.json")
    drop_cards("ann", quantity: 600)
    for _ in 0..2 {
      replan()
      [name] = listed_under("Waiting") else panic("there's one new run")
      expect runs_in("waiting") == [run, "waiting/{name}"].sorted()
      expect warnings()
        == vanished_warning("ann", run) + "\"{run}\" isn't a run, and has been left alone.\n"
    }
  })
}

test "a run whose receipt doesn't list its files, as older ones don't, has a warning all the same" {
  with_studio(() => {
    run = propose_posters()
    receipt = "\{\"run\":\"{run.trim_prefix("proposed/")}\",\"jobs\":[\"ann\"]}"
    write_file("studio/{runs_in(".pressruns/offered")[0]}", receipt)
    remove_file("studio/{run}/{each("run.json", "sheet.svg", "artwork/ann/art.pdf")}")
    replan()
    expect jobs_in("proposed") == "ann" and warnings() == vanished_warning("ann", run)
  })
}

test "wherever a pass is killed or a run is dragged away, just the dragged run has vanished" {
  set_time_limit(240s)
  with_studio(() => {
    drop_order("ann")
    replan()
    drop_order("ann", note_text(quantity: 600))
    (is_killed, is_dragged) = each((true, false), (false, true), (true, true))
    (_, owed) = interrupt_pass(is_killed: is_killed, () => {
      if is_dragged { drag_away_waiting() } else { "" }
    })

    replan()
    expect jobs_in("waiting") == "ann" and warnings() == (owed else "")
  })
}

test "whenever a file is taken from a run during a pass, it has a warning, even after a kill" {
  set_time_limit(240s)
  with_studio(() => {
    run = propose_posters()
    if each(false, true) { drop_cards("ann", size: full_sheet, lines: "call first") }
    (_, is_taken) = interrupt_pass(is_killed: each(false, true), () => {
      is_there = runs_in("proposed").has(run)
      if is_there { remove_file("studio/{run}/sheet.svg") }
      is_there
    })

    replan()
    expect jobs_in("proposed") == "ann"
    expect warnings() == if is_taken == true { vanished_warning("ann", run) } else { "" }
  })
}

test "whenever a whole run is dragged to the other shelf during a pass, it has no warning" {
  set_time_limit(120s)
  with_studio(() => {
    drop_order("ann")
    replan()
    run = runs_in("waiting")[0]
    (_, moved) = interrupt_pass(operations: max_idle_operations, () => drag(run, "proposed"))
    replan()
    expect jobs_in("waiting") == "ann" and warnings() == ""
  })
}

test "revisions leave no warning, whichever of their passes is cut short" {
  set_time_limit(240s)
  with_studio(() => {
    drop_order("ann", note_text(due: "2027-04-30"))
    replan()
    cut_short = each(600, 700, 800)
    for quantity in [600, 700, 800] {
      drop_order("ann", note_text(quantity: quantity, due: "2027-04-30"))
      if quantity == cut_short {
        _ = simulate(() => run_command("studio --once"))
      } else {
        replan()
      }
    }

    replan()
    expect jobs_in("waiting") == "ann" and read_file("studio/WARNINGS.txt") is none
  })
}

test "whatever fails as a run is replaced, it has only vanished if it was dragged away" {
  set_time_limit(240s)
  with_studio(() => {
    drop_order("ann")
    replan()
    drop_order("ann", note_text(quantity: 600))
    is_dragged = each(false, true)
    _ = simulate(() => run_command("studio --once").exit_code)
    owed = if is_dragged { drag_away_waiting() } else { "" }
    replan()
    expect jobs_in("waiting") == "ann" and warnings() == owed
  })
}

test "whatever fails, a job whose run has vanished is never on offer without its warning" {
  set_time_limit(240s)
  with_studio(() => {
    drop_order("ann")
    replan()
    owed = drag_away_waiting()
    if each(false, true) { replan() }
    _ = simulate(() => run_command("studio --once").exit_code)
    expect jobs_in("waiting") == "" or warnings().contains(owed)

    replan()
    power_loss()
    replan()
    expect jobs_in("waiting") == "ann" and warnings() == owed
  })
}

test "whatever fails, a run that lacks a file is never made whole without its warning" {
  set_time_limit(240s)
  with_studio(() => {
    run = propose_posters()
    file = "studio/{run}/{each("run.json", "artwork/ann/art.pdf")}"
    remove_file(file)
    power_loss()
    _ = simulate(() => run_command("studio --once").exit_code)
    expect read_file(file) is none or warnings().contains(vanished_warning("ann", run))

    replan()
    expect read_file(file) is not none and warnings() == vanished_warning("ann", run)
  })
}
