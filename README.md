# pressruns

A drop folder watcher for a letterpress studio, on Linux. It lays out jobs that share paper and inks
on common sheets, decides whether each run should wait for more, and replans as clients revise their
orders. Dragging a run into `printing/` freezes it. A diary books each day's inks and washes.

## Try it

    stet build -o pressruns

    mkdir -p studio/printing studio/orders/ann-cards
    echo "some artwork" > studio/orders/ann-cards/front.pdf
    cat > studio/orders/ann-cards/note.txt <<END
    size: 3.5 x 2 in
    paper: Cotton 300
    inks: black, warm red
    quantity: 500
    due: $(date +%F)
    END

    ./pressruns studio --once
    cat studio/STATUS.txt studio/DIARY.txt
    mv studio/proposed/* studio/printing/

Without `--once` it keeps watching, and logs each change and each new warning. It's safe to stop at
any moment. `--help` lists the press's settings: the sheet's size, its margin, the gap between
pieces, sheets a day, days for finishing, and minutes for a setup and for a wash.

## The studio's folder

| | |
|-|-|
| `orders/` | A folder for each job, with `note.txt` and its artwork. Sizes are in mm, cm or in, and only a comma separates inks. A note may have a `hold:` line, and its other lines go on the ticket. |
| `waiting/` | Runs that are kept for more jobs, or are on hold. The printer may still take one early. |
| `proposed/` | Runs to print now. Each has `ticket.txt`, `sheet.svg` and its own copy of the artwork. |
| `printing/` | Drag a run here, or into a folder in here, to freeze it. Don't delete it until `STATUS.txt` lists it under Printing, or it's proposed again, with a warning. |
| `done/` | Optional. Move a run here when it's printed, or delete it. It may have folders too, such as `january/`. |
| `STATUS.txt` | Every run, and why it's proposed or waiting. One that's in neither folder is under "Held up". |
| `DIARY.txt` | The jobs that will be late, and then what to print on each day. |
| `closed.txt` | Optional. A day that the studio is closed on each line, or a range such as `2027-03-02 to 2027-03-09`. |
| `inks.txt` | Optional. An ink on each line, from light to dark. Runs are printed in that order, and unlisted inks follow alphabetically. |
| `WARNINGS.txt` | Only there while something needs a look, such as an edit to a frozen job. |
| `.pressruns/` | Has the records of frozen jobs, and of offered and vanished runs, so back it up with the rest. |

You make `orders/`, `printing/` and `done/`, since the watcher can only read them. Runs in `waiting/`
and `proposed/` are deleted when the plan changes, unless they hold another run or an order. An order
is known by a `note.txt` that the run wasn't made with, and a warning says to move it back to
`orders/`. **Any other work that's saved in a run is still deleted with it.** `sheet.svg` shows where
each piece goes, at true size. The artwork itself isn't placed on it.

Unless it's on hold, a run is proposed when its last day to start has come, when the press is too
busy later for it to wait, when it's too long for the diary, when its sheet is full, or when a run
that's proposed or printing still needs all of its inks anyway, which saves a wash. NOTES.md has the
finer rules.

An order has one note. If another file beside `note.txt` has both ".txt" and the word "note" in its
name, as `note (1).txt` has, the order gets a warning and no run. **A note under any other name, such
as `revised.txt` or `note.pdf`, isn't noticed,** and is taken for artwork.

**To hold a job while its proof is out,** add a line such as `hold: 2027-03-10` to its note. Before
that day it isn't proposed, and the diary books none of it. From that day on, the line is only shown
on the ticket. The job may still share a sheet, with jobs that can wait that long, and you may still
drag its run to `printing/`. If it can't be on time after its hold, it has a warning, and no run in
either folder until the hold ends or you change it. If a remark has the word "hold", as in
`hold until 2027-03-10`, the order gets a warning and no run. **A hold in other words, such as
"wait for my call", isn't noticed.**

The diary splits each run into lots, of one ink and at most a day's sheets, and books them in days
of 480 minutes. Runs in `printing/` go as early as they can, and planned runs as late as they can.
Those on hold choose their days first, starting with the latest hold. A run of over 250 lots is left
out, with a warning.

**A run in `printing/` takes room in the diary until it's marked as printed or leaves.** To mark it,
put a `printed.txt` in its folder, with each finished ink on a line. Until then it's booked afresh
from each day on, can make other runs early or late, and hurries those with its unfinished inks.

If a run vanishes from `waiting/` or `proposed/`, or loses any file that it was made with, its jobs
are planned again, with a warning that they may already have been printed. Deleting can't be told
from dragging away, so both warn. If a file is only changed, the run is made again with no warning.

If `.pressruns/` is lost, the runs that are still in the four folders are learned again. The rest is
forgotten. A frozen job whose run is no longer in `printing/` or `done/` is planned again with no
warning, and its run is treated like any other if it was dragged back. The warnings of vanished
runs end, and a run that vanishes before the next pass gets none.

An order isn't planned while one of its files is open for writing. Linux only tells that for a file
on a local disk that belongs to the watcher's user, or for anyone's if the watcher runs as root.
Otherwise half an upload can be proposed until the next pass, unless its name ends in `.part`,
`.filepart` or `.crdownload`.

## What's proved

In each *pass*, the watcher searches the folders for runs, reads the orders, plans, and then makes
and withdraws runs. The proofs cover the decisions of one pass. They trust what it found and read,
including each hold line, and they stop where it writes to the disk. So it's only tested that the
folders, the reports and the saved records then match those decisions.

- **Layouts.** Pieces never overlap. Every planned run is laid out on the press's sheet, inside its
  margins and with its gap between pieces. Its jobs have the same paper and inks, and each gets its
  size and at least its quantity.
- **No job twice.** No folder in `orders/` is planned twice. No run is made for a job that was found
  in `printing/` or `done/`, or that's recorded as frozen. Nor is one made for a frozen job's copy,
  which is an order with another name but the same artwork and note, apart from any hold line.
- **No order overlooked.** Each order is planned, or is just as it was when it was frozen, or gets a
  warning that names it. So an edit to a frozen job gets one. An order is planned if, and only if,
  it's usable, its piece fits inside the margins, and it's neither frozen nor a frozen job's copy.
- **No job held too long.** A run only waits if each of its jobs would still be on time with a start
  tomorrow and the press to itself. The diary must also start it after today, and leave each job its
  finishing days. Sharing a run never makes a job take more days on the press. Jobs that are known
  to be held up by a misplaced run share only with each other.
- **Holds.** No run is proposed while one of its jobs is on hold, and no other run is kept back as
  "on hold". The diary books none of a planned run before its holds end. The plan only leaves a run
  without a folder if it has just one job, which is on hold. It's only tested that this happens just
  when the diary can't finish the run on time, that it gets a warning, and that an ended hold
  changes no sharing or booking. **A hold can still make another job late,** by taking its days, or
  by changing which jobs share. If that job is on hold too, it loses its folder.
- **The diary.** No day has more than 480 minutes of lots, setups and washes, and nothing is booked
  before today, at a weekend or on a closed day. A run's lots add up to its sheets in each ink,
  unless there would be over 250. The diary books each run that it's given once, with its lots in
  order on separate days, and books nothing else. It's only tested that it's given the right runs,
  with their holds, inks and sheets, that it takes them in the right order, and that a lot gets the
  earliest or latest day with room.
- **Frozen jobs.** Each job that's found in `printing/` or `done/` is recorded as frozen, and what's
  recorded of it never changes. That record and `run.json` read back as they were written. A frozen
  run that's found in `waiting/` or `proposed/` is only withdrawn once a whole copy has been found
  in `printing/` or `done/`. No run is withdrawn if another was found inside it.
- **Dropped orders.** No run is withdrawn if an order was found inside it, or a folder that can't be
  listed. Finding them is only tested, and so is the warning.
- **Vanished runs.** A run is recorded as offered before it's put in `waiting/` or `proposed/`. Once
  it's known to have vanished, its jobs go on a list to warn of, and no other job does. A run that's
  found to lack a file that its `run.json` lists counts as vanished. Jobs stay on the list while they
  still need printing, and get no new run until their warning is saved. Telling which jobs still need
  printing, noticing that `run.json` itself is gone, and carrying the list from one step and one pass
  to the next, are only tested.

## What's checked as it runs

The runtime denies the program any write to a path in `orders/`, `printing/` or `done/` (package.stet).
A path is looked up an instant before it's used, so this can't cover a drag of all of `waiting/` or
`proposed/` in that instant. Artwork is checked against its planned digest as it's copied into a run.

## What's only tested

- Finding the runs in the folders, and telling which are whole, out of date, misplaced or vanished,
  which files they lack, which have an order in them, and which a client sent as artwork.
- Reading the options, the notes and the artwork, which orders are usable, which remarks may be holds
  and which files may be notes, which names are ignored, and what day it is.
- Reading `closed.txt`, `inks.txt`, `printed.txt` and the sheets on a ticket, and that a printed ink
  hurries no run.
- The order of inks, that `DIARY.txt` says what was booked, and which jobs will be late.
- That tickets, drawings and `run.json` say what was planned, and that a job is recorded as frozen
  just as its `run.json` has it.
- Saving the records, and making, moving and withdrawing runs on the disk. That includes moving a
  run on when its day comes, taking one back when a job is put on hold, removing a job's old run
  before its new one appears, and that a withdrawal never passes for a vanished run.
- That `STATUS.txt` agrees with the folders, and lists a planned run that has none as held up.
- Writing warnings to `WARNINGS.txt`, their wording, and all the warnings about runs.
- Noticing drags and new days, the choice of which jobs share, and when a run is proposed early.

src/main.tests compares generated days at the studio with a plain model. It drags a run or a whole
folder of them, moves a taken one, drops a run or an order in one, takes a file from one and revises
artwork before each file operation of a pass, and tries kills, power cuts and a failing or nearly
full disk. The scripts in test/ run the built watcher on a real disk, one of them with 1,000 orders
that change while runs are taken, and one with years of work in the diary. src/diaries.tests
compares generated diaries with a model that books a day at a time, and src/schedule.tests compares
generated plans with and without their ended holds.
