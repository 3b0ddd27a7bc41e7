// An order that's dropped in a run is never deleted with it.
import file_details
import server/scenarios { move_clock, read_file, remove_file, run_command, write_file }
import ../samples { note_text }
import ./helpers {
  all_jobs, by_hand, contents, copy_files, drag, drop_cards, drop_order, dropped_warning,
  interrupt_pass, is_status_true, jobs_in, listed_under, misplaced_warning, move, notes_on_shelves,
  outdated_proposal, replan, runs_in, warnings, with_studio,
}

with scenarios

fn kept_warning(run: Str) -> Text {
  "Don't print \"{run}\". It's out of date, but can't be removed: it has an order in it."
}

test "an order that's dropped in its own run isn't deleted with it" {
  with_studio(() => {
    drop_cards("ann")
    replan()
    [run] = runs_in("waiting") else panic("there's one run")
    (order, waiting) = (contents("orders/ann"), contents("waiting"))
    dropped = drag("orders/ann", run)
    exit_code = run_command("studio --once").exit_code
    expect runs_in("waiting") == [run] and contents(dropped) == order and exit_code == 1
    expect warnings().lines() == [dropped_warning(dropped), kept_warning(run)]

    _ = drag(dropped, "orders")
    replan()
    expect contents("waiting") == waiting and read_file("studio/WARNINGS.txt") is none
  })
}

test "an order that's dropped in another's run only holds that up once it's out of date" {
  with_studio(() => {
    drop_cards("ann")
    drop_cards("bo", inks: "gold")
    replan()
    [_, run] = runs_in("waiting") else panic("there are two runs")
    order = contents("orders/ann")
    dropped = drag("orders/ann", "{run}/artwork/bo")
    replan()
    expect listed_under("Waiting") == [run.trim_prefix("waiting/")]
    expect warnings().lines() == [dropped_warning(dropped)]

    drop_cards("bo", inks: "gold", quantity: 600)
    expect run_command("studio --once").exit_code == 1 and contents(dropped) == order
    expect warnings().lines()[..2] == [dropped_warning(dropped), kept_warning(run)]
    expect listed_under("Held up").size == 1 and listed_under("Waiting") == [] and is_status_true()

    _ = drag(dropped, "orders")
    replan()
    expect jobs_in("waiting") == "ann bo" and read_file("studio/WARNINGS.txt") is none
  })
}

test "a run with both a run and an order in it is kept for the run, and then for the order" {
  with_studio(() => {
    drop_cards("ann")
    drop_cards("bo", inks: "gold")
    drop_cards("cy", inks: "red")
    replan()
    [outer, other, _] = runs_in("waiting") else panic("there are three runs")
    inner = drag(other, outer)
    dropped = drag("orders/cy", outer)
    drop_cards("ann", quantity: 600)
    expect run_command("studio --once").exit_code == 1
    [anns, bos] = listed_under("Held up") else panic("two runs are held up")
    urgency = "Its last day to start is 2027-03-17."
    expect warnings().lines() == [
      dropped_warning(dropped),
      "Don't print \"{outer}\". It's out of date, but can't be removed: it has another run in it.",
      misplaced_warning(inner, is_outdated: false),
      "Run \"{anns}\" of ann is held up by \"{outer}\". {urgency}",
      "Run \"{bos}\" of bo is held up by \"{inner}\". {urgency}",
    ]

    _ = drag(inner, "waiting")
    expect run_command("studio --once").exit_code == 1
    expect warnings().lines().has(kept_warning(outer))

    _ = drag(dropped, "orders")
    replan()
    expect jobs_in("waiting") == "ann bo cy" and read_file("studio/WARNINGS.txt") is none
  })
}

test "an order that's dropped in a run goes to printing/ with it, where it has no warning" {
  with_studio(() => {
    drop_cards("ann")
    drop_cards("bo", inks: "gold")
    replan()
    run = runs_in("waiting")[0]
    order = contents("orders/bo")
    dropped = drag("orders/bo", run)
    replan()
    expect warnings().lines() == [dropped_warning(dropped)]

    taken = drag(run, "printing")
    replan()
    expect contents("{taken}/bo") == order and order.size == 2
    expect all_jobs() == ["ann"] and read_file("studio/WARNINGS.txt") is none
  })
}

test "a run that was made with a note among its artwork is replaced as usual" {
  with_studio(() => {
    drop_cards("ann")
    write_file("studio/orders/ann/old/note.txt", "last year's")
    write_file("studio/orders/ann/plates/note.txt/black.pdf", "a plate")
    replan()
    [run] = runs_in("waiting") else panic("there's one run")
    match each("revised", "taken back", "bad manifest") {
      "revised" => drop_cards("ann", quantity: 600)
      "taken back" => remove_file("studio/orders/ann/old/note.txt")
      else => write_file("studio/{run}/run.json", "scribble")
    }

    replan()
    expect jobs_in("waiting") == "ann" and not warnings().contains("waiting/")
  })
}

test "wherever an order is dropped in a run, it's kept and named, whatever becomes of the run" {
  set_time_limit(120s)
  with_studio(() => {
    drop_order("ann")
    drop_order("bo", note_text(inks: "red"))
    replan()
    [run, other] = runs_in("waiting") else panic("there are two runs")
    order = contents("orders/bo")
    place = each("bo", ".bo", "old~/a/bo", "artwork/bo", "artwork/ann/.x/bo", "artwork/ann/artwork")
    move("orders/bo", "{run}/{place}")
    match each(0..13) {
      0 => {}
      1 => drop_order("ann", note_text(quantity: 600))
      2 => drop_order("ann", note_text() + "hold: 2027-03-19")
      3 => by_hand(top => top.remove_tree("orders/ann"))
      4 => move_clock(24h * 16)
      5 => move(run, "waiting/job~")
      6 => _ = drag(run, "proposed/later")
      7 => _ = drag(run, "{other}/artwork")
      8 => copy_files(run, "done/copy")
      9 => write_file("studio/{run}/run.json", "scribble")
      10 => remove_file("studio/{run}/ticket.txt")
      11 => remove_file("studio/{run}/run.json")
      else => for name in ["run.json", "ticket.txt"] { remove_file("studio/{run}/{name}") }
    }

    _ = run_command("studio --once")
    expect notes_on_shelves() is [dropped]
      and contents(dropped) == order
      and warnings().contains(dropped_warning(dropped))
    expect warnings().count("note.txt") == 1 and is_status_true()
  })
}

test "an order's files are kept if they're mixed with a run's, or can't be read" {
  with_studio(() => {
    drop_order("ann")
    write_file("studio/orders/ann/old/note.txt", "last year's")
    replan()
    [run] = runs_in("waiting") else panic("there's one run")
    folder = run + each("", "/artwork/ann", "/artwork/ann/old", "/bo")
    write_file("studio/{folder}/note.txt", note_text())
    write_file("studio/{run}/{each("run.json", "sheet.svg")}", "scribble")
    before = contents(run)
    (closed, mode) = each((folder, 0o700), (folder, 0o300), ("{folder}/note.txt", 0o200))
    by_hand(top => file_details.set_metadata(top, closed, mode: mode))

    expect run_command("studio --once").exit_code == 1 and runs_in("waiting").has(run)
    by_hand(top => file_details.set_metadata(top, closed, mode: 0o700))
    expect contents(run) == before and warnings().contains("Don't print \"{run}\"")
  })
}

test "whenever an order is dropped in a run during a pass, it's kept, even if the pass is killed" {
  set_time_limit(240s)
  with_studio(() => {
    run = outdated_proposal()
    drop_order("cy", "hello")
    order = contents("orders/cy")
    (_, dropped) = interrupt_pass(is_killed: each(false, true), () => {
      if runs_in("proposed").has(run) { some(drag("orders/cy", run)) } else { none }
    })

    _ = run_command("studio --once")
    expect not warnings().contains("vanished")
    if dropped is some(some(path)) {
      expect notes_on_shelves() == [path] and contents(path) == order
      expect warnings().contains(dropped_warning(path))
    }
  })
}
