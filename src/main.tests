// The command's options and settings. The other tests of the whole program are in scenes/, by
// topic.
import server/scenarios { read_file, run_command }
import ./samples { note_text }
import ./scenes/helpers { drop_order, replan, runs_in, status, with_studio }

with scenarios

test "a wrong option or folder is refused" {
  with_studio(() => {
    wrong = each(
      "--sheet big",
      "--margin 10",
      "--margin 16cm",
      "--gap x",
      "--sheets-per-day 0",
      "--wash-minutes 481",
      "--setup-minutes 481",
      "--setup-minutes -1",
    )
    result = run_command("studio --once {wrong}")
    expect result.exit_code == 2 and result.stderr.contains(wrong.cut(' ').0)
    expect run_command("studio/orders").stderr.contains("needs the folders orders and printing")
  })
}

test "each of the press's settings reaches the run" {
  with_studio(() => {
    drop_order("ann", note_text(size: "100 x 50 mm"))
    replan("--sheet 250x90mm --margin 20mm --gap 9mm --sheets-per-day 100 --finishing-days 4")
    [run] = runs_in("waiting") else panic("there's one run")
    image = read_file("studio/{run}/sheet.svg") else ""
    expect image.count("<rect x=") == 2
    expect image.contains(`<rect x="20" y="20"`) and image.contains(`<rect x="129" y="20"`)

    // 250 sheets take three days, and finishing takes four more.
    expect status().contains("250 sheets of ann\n    start by 2027-03-10")
  })
}

test "today is the studio's own day" {
  with_studio(["TZ=HST10"], () => {
    replan()
    expect status().starts_with("The plan on 2027-02-28")
  })
}
