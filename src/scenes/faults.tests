// A full or failing disk, or artwork that changes as it's copied, leaves no half-made run.
import server/scenarios {
  main_host, power_loss, read_file, run_command, start_command, wait, write_file,
}
import ../samples { note_text }
import ./helpers {
  all_jobs, by_hand, contents, drag, drop_order, interrupt_pass, jobs_in, outdated_proposal, replan,
  runs_in, warnings, with_studio,
}

with scenarios

type Pages = Int where 0 <= it <= 6
type Room = Int where 0 <= it <= 100_000

const clients: List<Text> = ["ann", "bo", "cy"]
const page_bytes = 10_000
const max_paperwork_bytes = 8_000  // for one small run, and the two reports

test "the watcher outlasts a full disk" {
  with_studio(() => {
    drop_order("ann")
    main_host().edit_disk(disk => disk.free_bytes = 0)
    process = start_command("studio")
    wait(10s)
    expect jobs_in("waiting") == "" and process.stderr().contains("planning failed")
    main_host().edit_disk(disk => disk.free_bytes = 1_000_000)
    wait(1m)
    expect jobs_in("waiting") == "ann" and warnings() == ""
  })
}

test "a run that's too large for the disk doesn't hold up one that fits" {
  with_studio(() => {
    drop_order("ann", note_text(due: "2027-03-02"))
    for page in 0..8 {
      write_file("studio/orders/ann/{page}.pdf", "a".repeat(10_000))
    }

    drop_order("bo", note_text(inks: "red", due: "2027-03-03"))
    write_file("studio/orders/bo/art.pdf", "b".repeat(20_000))
    main_host().edit_disk(disk => disk.free_bytes = 60_000)
    expect run_command("studio --once").exit_code == 1
    expect jobs_in("proposed") == "bo"
  })
}

test "however little room the disk has, a job only goes without a run if that wouldn't fit" (
  versions: [[Pages; 3]; 2],
  room: Room,
) {
  set_time_limit(120s)
  with_studio(() => {
    for pages in versions {
      for at, client in clients {
        by_hand(top => top.remove_tree("orders/{client}"))
        drop_order(client, note_text(inks: client, quantity: 1))
        for page in 0..pages[at] {
          write_file("studio/orders/{client}/{page}.pdf", "a".repeat(page_bytes))
        }
      }

      main_host().edit_disk(disk => disk.free_bytes = room)
      _ = run_command("studio --once")
      var free_bytes = 0
      main_host().edit_disk(disk => free_bytes = replace(edit disk.free_bytes, 1_000_000))
      for at, client in clients {
        expect all_jobs().has(client) or free_bytes < pages[at] * page_bytes + max_paperwork_bytes
      }
    }
  })
}

test "whenever a client revises artwork during a pass, a run has what its manifest says" {
  set_time_limit(120s)
  with_studio(() => {
    _ = outdated_proposal()
    (_, revised) = interrupt_pass(() => write_file("studio/orders/bo/art.pdf", "revised"))
    taken = runs_in("proposed").map(run => drag(run, "printing"))
    replan()
    expect all_jobs() == ["ann", "bo"] and not warnings().contains("isn't as it was proposed")
    is_stale = revised is not none
      and taken.any(run => read_file("studio/{run}/artwork/bo/art.pdf") == "artwork for bo")
    expect warnings().contains("art.pdf changed") == is_stale
  })
}

test "whatever fails, no job is in two runs, every run is whole, and the next pass finishes" {
  set_time_limit(120s)
  with_studio(() => {
    drop_order("cy", note_text(inks: "red"))
    _ = outdated_proposal()
    taken = drag(runs_in("waiting")[0], "printing")
    frozen = contents("printing")

    exit_code = simulate(() => run_command("studio --once").exit_code)

    expect contents("printing") == frozen
    expect jobs_in("proposed") is "" | "ann" | "ann+bo"

    // Bo's job only waits if ann's, which hurries it, couldn't be read. Her old run is then
    // withdrawn, or else the pass doesn't succeed.
    is_withdrawn = jobs_in("proposed") == ""
    is_kept = jobs_in("proposed") == "ann" and exit_code != 0
    expect jobs_in("waiting") == "" or (jobs_in("waiting") == "bo" and (is_withdrawn or is_kept))
    if exit_code == 0 {
      for job in ["ann", "bo"] {
        expect all_jobs().has(job) != warnings().contains("Order \"{job}\" can't be planned")
      }
    }

    for run in runs_in("proposed") {
      expect read_file("studio/{run}/artwork/ann/art.pdf") == "artwork for ann"
      expect read_file("studio/{run}/run.json")?.ends_with("}") == true
    }

    replan()
    expect jobs_in("proposed") == "ann+bo" and warnings() == ""
    by_hand(top => top.remove_tree(taken))
    power_loss()
    replan()
    expect all_jobs() == ["ann", "bo"]
  })
}
