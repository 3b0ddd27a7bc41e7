// Without --once, the program replans as the folder changes and as the days go by.
import io
import server/scenarios { main_host, move_clock, run_command, start_command, wait, write_file }
import ../samples { note_text }
import ./helpers { copy_files, drag, drop_order, jobs_in, runs_in, warnings, with_studio }

with scenarios

test "the watcher replans and freezes as the folder changes, and logs each warning once" {
  with_studio(() => {
    process = start_command("studio")
    wait(10s)
    drop_order("ann", note_text(due: "2027-03-03"))
    wait(2s)
    expect jobs_in("proposed") == "ann"
    drop_order("bo")
    wait(2s)
    expect jobs_in("proposed") == "ann+bo"

    name = drag(runs_in("proposed")[0], "printing").trim_prefix("printing/")
    wait(2s)
    expect process.stdout().ends_with("proposed: {name}\nfrozen: {name}\n")
    write_file("studio/orders/bo/art.pdf", "revised")
    wait(2s)
    expect warnings().contains("art.pdf changed")
    wait(3m)
    expect process.stderr() == "warning: {warnings()}"
  })
}

test "the watcher sees a copy in printing/ at once, and one in done/ within a minute" {
  with_studio(() => {
    drop_order("ann")
    _ = start_command("studio")
    wait(10s)
    (folder, delay) = each(("printing/monday", 2s), ("done", 1m))
    copy_files("waiting", folder)
    wait(delay)
    expect jobs_in("waiting") == "" and jobs_in("proposed") == "" and warnings() == ""
  })
}

test "a waiting run is proposed on its last day, though nothing in the folder changes" {
  with_studio(() => {
    drop_order("ann")
    _ = start_command("studio")
    wait(10s)
    move_clock(24h * 15 + 14h + 50m)  // It's 23:50 on the day before.
    wait(8m)
    expect jobs_in("waiting") == "ann"
    wait(4m)
    expect jobs_in("waiting") == "" and jobs_in("proposed") == "ann"
  })
}

test "an upload that never pauses doesn't hold up other orders" {
  with_studio(() => {
    _ = start_command("studio")
    wait(10s)
    drop_order("ann")
    for part in 0..30 {
      write_file("studio/orders/bo/art.pdf", "part {part}")
      wait(200ms)
    }

    expect jobs_in("waiting") == "ann"
  })
}

test "a second copy refuses to start, and the first stops if its folder is moved" {
  with_studio(() => {
    first = start_command("studio")
    wait(1s)
    second = run_command("studio --once")
    expect second.exit_code == 1 and second.stderr.contains("another copy is watching")
    main_host().run_function(() => io.rename("studio", "elsewhere") catch e { panic("{e}") })
    expect first.wait_for_exit(10s) == 1
  })
}
