// A run that's put in a subfolder of waiting/ or proposed/, or in another run there, is left alone.
import server/scenarios { read_file, remove_file, run_command, write_file }
import ../samples { note_text }
import ./helpers {
  by_hand, contents, copy_files, drag, drop_order, interrupt_pass, is_status_true, jobs_in,
  listed_under, misplaced_warning, move, name_of, replan, runs_in, status, take_a_run, today,
  vanished_warning, warnings, with_studio, without_digests,
}

with scenarios

// Leaves a proposed run of cy's, and returns its path and that of a frozen run of ann's and bo's.
fn proposed_and_frozen() -> (Text, Text) {
  frozen = take_a_run()
  drop_order("cy", note_text(inks: "gold", due: today))
  replan()
  (runs_in("proposed")[0], frozen)
}

fn revise_cy() {
  drop_order("cy", note_text(inks: "gold", quantity: 600, due: today))
}

// Copies a run into cy's order, as a client might who wants the same again.
fn send_as_artwork(run: Str, folder: Str) { copy_files(run, "orders/cy/{folder}") }

test "a run in a subfolder of a shelf is left alone, and its jobs get no second run" {
  with_studio(() => {
    drop_order("ann")
    replan()
    run = drag(runs_in("waiting")[0], "{each("waiting", "proposed")}/monday")
    before = (contents("waiting"), contents("proposed"))
    has_new_job = each(true, false)
    if has_new_job { drop_order("bo") }
    expect run_command("studio --once").exit_code == 1
    if has_new_job {
      new_run = runs_in("waiting")[0]
      expect by_hand(top => top.list_names("{new_run}/artwork")) == ["bo"]
      by_hand(top => top.remove_tree(new_run))
    }

    expect (contents("waiting"), contents("proposed")) == before
    expect warnings().starts_with("\"{run}\" is out of place.")
    expect warnings().contains("is held up by \"{run}\".")
  })
}

test "a run that's out of place doesn't hold up a new job that could have shared with it" {
  with_studio(() => {
    drop_order("ann")
    replan()
    _ = drag(runs_in("waiting")[0], "waiting/later")
    drop_order("bo", note_text(due: "2027-03-03"))
    _ = run_command("studio --once")
    expect jobs_in("proposed") == "bo"
  })
}

test "an outdated run that's out of place isn't to be printed, and its new run is held up" {
  with_studio(() => {
    drop_order("ann")
    replan()
    run = drag(runs_in("waiting")[0], "waiting/later")
    before = contents("waiting")
    drop_order("ann", note_text(due: today))
    expect run_command("studio --once").exit_code == 1 and contents("waiting") == before
    expect without_digests(status()) == """
      The plan on 2027-03-01
      See WARNINGS.txt for 2 warnings.

      Printing
        nothing

      Proposed
        nothing

      Waiting
        nothing

      Held up
        2027-02-25 black on cotton
          22 sheets of ann
          start by 2027-02-25: its last day to start has passed
      """

    [name] = listed_under("Held up") else panic("there's one run")
    expect warnings().lines() == [
      "\"{run}\" is out of place. Don't print it, since it's out of date. Move it back to waiting/.",
      "Run \"{name}\" of ann is held up by \"{run}\". Its last day to start has passed: it was 2027-02-25.",
    ]

    _ = drag(run, "waiting")
    by_hand(top => top.remove("waiting/later"))
    replan()
    expect runs_in("proposed") == ["proposed/{name}"] and runs_in("waiting") == []
    expect not status().contains("Held up") and warnings() == ""
  })
}

test "a misplaced run is only not to be printed if an order has changed, gone or been frozen" {
  with_studio(() => {
    drop_order("ann")
    drop_order("bo")
    replan()
    run = drag(runs_in("waiting")[0], "{each("waiting", "proposed")}/later")
    change = each("another order", "note", "artwork", "unusable", "gone", "frozen")
    match change {
      "another order" => drop_order("cy")
      "note" => drop_order("bo", note_text() + "call first")
      "artwork" => write_file("studio/orders/bo/art.pdf", "revised")
      "unusable" => drop_order("bo", "hello")
      "gone" => by_hand(top => top.remove_tree("orders/bo"))
      else => copy_files(run, "printing/{name_of(run)}")
    }

    _ = run_command("studio --once")
    expect warnings().lines().has(misplaced_warning(run, is_outdated: change != "another order"))
    expect not ["delete", "remove", "printing/"].any(word => warnings().contains(word))
  })
}

test "a backup in a hidden folder of a shelf holds nothing up" {
  with_studio(() => {
    drop_order("ann")
    replan()
    run = drag(runs_in("waiting")[0], "waiting/.versions")
    replan()
    expect jobs_in("waiting") == "ann" and warnings() == vanished_warning("ann", run)
  })
}

test "a frozen run that's dropped into a waiting one isn't deleted with it" {
  with_studio(() => {
    run = take_a_run()
    drop_order("cy", note_text(inks: "red"))
    replan()
    before = contents(run)
    is_hidden = each(false, true)
    back = drag(run, runs_in("waiting")[0] + if is_hidden { "/old~" } else { "" })
    drop_order("cy", note_text(inks: "blue"))
    expect run_command("studio --once").exit_code == 1
    expect contents(back) == before and jobs_in("waiting") == "cy"
    expect warnings().contains("can't be removed: it has another run in it.")
    expect warnings().contains("\"{back}\" is frozen, and stays so.") == not is_hidden
  })
}

test "a frozen run that's dropped in a proposed run's artwork isn't deleted with it" {
  with_studio(() => {
    (outer, frozen) = proposed_and_frozen()
    before = contents(frozen)
    inner = drag(frozen, "{outer}/artwork/cy")
    revise_cy()
    expect run_command("studio --once").exit_code == 1 and contents(inner) == before
    expect warnings().contains("\"{inner}\" is frozen, and stays so.")
    expect warnings().contains("Don't print \"{outer}\".")
    expect listed_under("Held up").size == 1 and listed_under("Proposed") == []

    _ = drag(inner, "done")
    replan()
    [run] = runs_in("proposed") else panic("there's one run")
    expect read_file("studio/{run}/ticket.txt")?.contains("an order of 600") == true
    expect read_file("studio/WARNINGS.txt") is none
  })
}

test "wherever a frozen run is dropped in another, it's kept, whatever becomes of the other" {
  set_time_limit(120s)
  with_studio(() => {
    (_, frozen) = proposed_and_frozen()
    send_as_artwork(frozen, "sent")
    replan()
    outer = runs_in("proposed")[0]
    before = contents(frozen)
    inner = outer + each(
      "/notes/job",
      "/artwork/job",
      "/artwork/cy/a/b/job~",
      "/artwork/cy/artwork",
      "/artwork/cy/sent/job",
      "/artwork/cy/sent/artwork/ann/job",
      "/artwork/cy/ticket.txt",
      "/artwork/.hidden/job",
    )

    move(frozen, inner)
    match each("revised", "canceled", "no ticket", "no manifest", "bad manifest") {
      "revised" => revise_cy()
      "canceled" => by_hand(top => top.remove_tree("orders/cy"))
      "no ticket" => remove_file("studio/{outer}/ticket.txt")
      "no manifest" => remove_file("studio/{outer}/run.json")
      else => write_file("studio/{outer}/run.json", "scribble")
    }

    _ = run_command("studio --once")
    expect contents(inner) == before and is_status_true()
    expect warnings().contains("\"{inner}\" is frozen") == not inner.contains(".hidden")
  })
}

test "whenever a frozen run is dropped in another during a pass, it's kept" {
  set_time_limit(240s)
  with_studio(() => {
    (outer, frozen) = proposed_and_frozen()
    before = contents(frozen)
    revise_cy()
    (_, dropped) = interrupt_pass(() => if runs_in("proposed").has(outer) {
      some(drag(frozen, "{outer}/artwork"))
    } else {
      none
    })

    _ = run_command("studio --once")
    if dropped is some(some(inner)) { expect contents(inner) == before }
    expect not warnings().contains("vanished")
  })
}

test "a run that a client sent as artwork is never taken for one" {
  with_studio(() => {
    drop_order("ann")
    replan()
    sent = runs_in("waiting")[0]
    if each(true, false) { _ = drag(sent, "done") }
    drop_order("cy", note_text(inks: "gold", due: today))
    send_as_artwork(runs_in("waiting").first() else runs_in("done")[0], each("old", "a/artwork"))
    replan()
    outer = runs_in("proposed")[0]
    before = contents("waiting")
    change = each("revised", "taken back", "no manifest", "bad manifest")
    match change {
      "revised" => revise_cy()
      "taken back" => {
        by_hand(top => top.remove_tree("orders/cy"))
        revise_cy()
      }
      "no manifest" => remove_file("studio/{outer}/run.json")
      else => write_file("studio/{outer}/run.json", "scribble")
    }

    replan()
    expect jobs_in("proposed") == "cy" and contents("waiting") == before
    expect warnings() == if change == "no manifest" { vanished_warning("cy", outer) } else { "" }
  })
}
