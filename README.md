# pressruns

pressruns plans the work of a letterpress studio, which loses half an hour whenever it washes the
press for another ink. It runs on Linux, and watches a folder where clients' orders arrive. It lays
out jobs that have the same paper and inks on a common sheet, and calls each such layout a *run*. It
decides whether a run should be printed now or wait for more jobs, and it keeps a diary of what to
print on each day.

The plan follows the orders as clients revise them, until the printer drags a run into `printing/`.
That *freezes* the run: it's never changed again, and a later edit to its orders gets a warning.

## Try it

Run these commands in the project's folder. They build the program, make a studio with two orders,
and plan it once.

```sh
stet build -o pressruns

mkdir -p studio/printing studio/orders/ann studio/orders/bo
for client in ann bo; do
  echo "artwork for $client" > studio/orders/$client/front.pdf
  cat > studio/orders/$client/note.txt <<END
size: 3.5 x 2 in
paper: Cotton 300
inks: black, warm red
quantity: 500
due: 2040-03-16
END
done

./pressruns studio --once
cat studio/STATUS.txt studio/DIARY.txt
```

The two jobs share a run, which has time to wait for more. `STATUS.txt` ends like this:

```text
Waiting
  2040-03-13 black+warm red on cotton 300 09c0f9745d
    50 sheets of ann, bo
    start by 2040-03-13: there is room and time for more jobs
```

The run would move to `proposed/` by itself on its last day to start, but the printer may take it
sooner. After these commands, `STATUS.txt` lists it under Printing.

```sh
mv studio/waiting/* studio/printing/
./pressruns studio --once
cat studio/STATUS.txt
```

For daily use, leave out `--once`. The program then keeps watching, and logs each change and each new
warning. It's safe to stop at any moment. `./pressruns --help` lists the press's settings, which are
the sheet's size, its margin, the gap between pieces, the sheets in a day, the days for finishing,
and the minutes for a setup and for a wash.

## How to use it

### The studio's folder

You make `orders/`, `printing/` and `done/`, since the program can only read them.

| Name | What it's for |
|-|-|
| `orders/` | Each job has a folder here, with its `note.txt` and its artwork. |
| `waiting/` | These runs are kept for more jobs, or are on hold. |
| `proposed/` | These runs should be printed now. Every run has a `ticket.txt`, a `sheet.svg` that shows where each piece goes at true size, and its own copy of the artwork. |
| `printing/` | Drag a run here, or into a folder in here, to freeze it. Don't delete it until `STATUS.txt` lists it under Printing. |
| `done/` | When a run is printed, delete it or move it to this optional folder. It may have folders too, such as `january/`. |
| `STATUS.txt` | This lists every run, and says why it's proposed or waiting. A planned run that's in neither folder is under "Held up". |
| `DIARY.txt` | This lists the jobs that will be late, and then what to print on each day. |
| `WARNINGS.txt` | This is only there while something needs a look. |
| `closed.txt` | Each line of this optional file is a day that the studio is closed, or a range such as `2027-03-02 to 2027-03-09`. |
| `inks.txt` | This optional file has an ink on each line, from light to dark. Inks are printed in that order, and unlisted ones follow alphabetically. |
| `.pressruns/` | This has the records of frozen jobs, and of offered and vanished runs, so back it up with the rest. |

### Orders

A note needs the five lines in the example. Sizes are in mm, cm or in, and only a comma separates
inks. The note's other lines are remarks, which go on the ticket.

An order that can't be planned gets no run, and a warning says what to mend. That includes one that
may be misunderstood, such as an order with a `note (1).txt` beside its note, or with a remark that
has the word "hold". It also includes one that's still arriving, with a file that's open for writing
or whose name ends in `.part`, `.filepart` or `.crdownload`.

To hold a job while its proof is out, add a line such as `hold: 2027-03-10` to its note. Before that
day it isn't proposed, and the diary books none of it. From that day on, the line is only shown on
the ticket. The job may still share a sheet with jobs that can wait that long, and you may still
drag its run to `printing/`. If it can't be on time after its hold, it has a warning, and no run in
either folder until the hold ends or you change it.

### Runs

Unless it's on hold, a run is proposed for any of these reasons:
- Its last day to start has come.
- The press is too busy later for it to wait.
- It's too long for the diary.
- Its sheet is full.
- A run that's proposed or printing still needs all of its inks anyway, which saves a wash.

When the plan changes, the old runs in `waiting/` and `proposed/` are deleted. One that has another
run or an order in it is kept, and a warning says what to move.

If a run vanishes from those folders, or loses any file that it was made with, its jobs are planned
again, with a warning that they may already have been printed. If a file is only changed, the run is
made again with no warning.

### The diary

The diary splits each run into *lots*, of one ink and at most a day's sheets, and books them in days
of 480 minutes. Runs in `printing/` go as early as they can, and planned runs as late as they can.

A run in `printing/` takes room in the diary until it leaves or is marked as printed. To mark it,
put a `printed.txt` in its folder, with each finished ink on a line. Until then it's booked afresh
from each day on, can make other runs early or late, and hurries those with its unfinished inks.

[NOTES.md](NOTES.md) has the finer rules.

## Limits

**A job can be printed twice, or not at all.**
- An order that's copied before it's frozen is printed twice.
- A copy of a run in `done/`, such as a backup, freezes its jobs for good. Deleting the copy doesn't
  bring them back.
- A job is known by its folder's name, so a frozen order that's renamed and edited is a new job.
- An order loses its warning of a vanished run if it's renamed, or if it's taken out of `orders/` and
  only put back after the program has noticed.
- If `.pressruns/` is lost, only the runs that are still in the four folders are learned again. A
  frozen job whose run is no longer in `printing/` or `done/` is planned again with no warning, and
  its run is treated like any other if it was dragged back. The warnings of vanished runs end, and a
  run that vanishes before the program next looks gets none. If the program was running, a second
  copy of it is no longer refused.
- An outdated run that has lost its `run.json` stays in its folder. Its warning says that it "isn't a
  run", without "Don't print".

**Work can be lost in a run's folder.**
- Anything but a run or an order that's saved in a waiting or proposed run is deleted with it.
- An order that's dropped in a run loses its warning once that run is taken.

**An order can be misunderstood.**
- `black red` and `black, black` each count as one ink. An ink on a line of its own is a remark.
- A second note is only noticed if its name has both ".txt" and the word "note". One such as
  `revised.txt` or `note.pdf` is taken for artwork.
- A hold that doesn't use the word "hold", such as "wait for my call", isn't noticed.
- An upload under a hidden name doesn't keep its order back, and nor does a paused one in a
  `.download` folder. So a run can be proposed without all of its artwork.
- Linux only tells that a file is open for writing if it's on a local disk, and either belongs to
  the program's user or the program runs as root. Otherwise half an upload can be proposed until the
  program next looks, unless its name has one of the three endings above.

**A job can be late, or seem so.**
- Taking a long run early can make an urgent job late, and the warning only comes afterward.
- A hold can make another job late, by taking its days or by changing which jobs share. If that job
  is on hold too, it loses its folder.
- `printed.txt` can't mark part of an ink, so an ink that takes several days is booked in full until
  it's finished.
- The diary leaves out a run of over 250 lots, with a warning.

**There are some smaller limits too.**
- The artwork isn't placed on `sheet.svg`. Pieces may be turned, so the paper's grain is ignored.
- A ticket's count of sheets has no allowance for spoilage, and bleed has to fit in the gap.
- Deleting a run can't be told from dragging it away, so both get the warning of a vanished run.
- Lifting a frozen job's hold counts as an edit. To print that job again, renaming its folder isn't
  enough, though the warning says so. Add a line such as "reprint" to its note too.
- A note has no limit on its size, and one of 100 MB can make a run of 900 MB.

## What's proved

In each *pass*, the program searches the folders for runs, reads the orders, plans, and then makes
and withdraws runs. The proofs are about the decisions of one pass, given what it found and read.

- **Layouts.** Pieces never overlap. Every planned run is laid out on the press's sheet, inside its
  margins and with its gap between pieces. Its jobs have the same paper and inks, and each gets its
  size and at least its quantity.
- **No job twice.** No folder in `orders/` is planned twice. No run is made for a job that was found
  in `printing/` or `done/`, or that's recorded as frozen. Nor is one made for a frozen job's copy,
  which is an order with another name but the same artwork and note, apart from any hold line.
- **No order overlooked.** Each order is planned, or is just as it was when it was frozen, or gets a
  warning that names it. So an edit to a frozen job gets one. An order is planned if, and only if,
  it's usable, its piece fits inside the margins, and it's neither frozen nor a frozen job's copy.
- **No job waits too long.** A run only waits if each of its jobs would still be on time with a start
  tomorrow and the press to itself. The diary must also start it after today, and leave each job its
  finishing days. Sharing a run never makes a job take more days on the press. Jobs that are known
  to be blocked by a run that can't be withdrawn share only with each other.
- **Holds.** No run is proposed while one of its jobs is on hold, and no other run is kept back as
  "on hold". The diary books none of a planned run before its holds end. The plan only leaves a run
  without a folder if it has just one job, which is on hold.
- **The diary.** No day has more than 480 minutes of lots, setups and washes, and nothing is booked
  before today, at a weekend or on a closed day. A run's lots add up to its sheets in each ink,
  unless there would be over 250. The diary books each run that it's given once, with its lots in
  order on separate days, and books nothing else.
- **Frozen jobs.** Each job that's found in `printing/` or `done/` is recorded as frozen, and what's
  recorded of it never changes. That record and `run.json` read back as they were written. A frozen
  run that's found in `waiting/` or `proposed/` is only withdrawn once a whole copy has been found
  in `printing/` or `done/`.
- **What's dropped in a run.** No run is withdrawn if another run, an order or a folder that can't be
  listed was found inside it.
- **Vanished runs.** A run is recorded as offered before it's put in `waiting/` or `proposed/`. Once
  it's known to have vanished, its jobs go on a list to warn of, and no other job does. A run that's
  found to lack a file that its `run.json` lists counts as vanished. Jobs stay on the list while
  they're known to need printing, and get no new run until their warning is saved.

## What's checked as it runs

The runtime denies the program any write to a path in `orders/`, `printing/` or `done/`, as
package.stet says. A path is looked up an instant before it's used, so this can't cover a drag of all
of `waiting/` or `proposed/` in that instant. Artwork is checked against its planned digest as it's
copied into a run, and a run is looked through once more just before it's deleted.

## What's only tested

The proofs trust what a pass finds and reads, and they stop where it writes to the disk. So these
jobs are only tested:

- **Finding runs.** The search finds the runs in the folders. It tells which are whole, out of date,
  misplaced or vanished, which files they lack, even `run.json`, which have a run or an order in
  them, and which a client sent as artwork.
- **Reading orders.** The program reads the options, the notes with their hold lines, the artwork and
  the date. It tells which orders are usable, which remarks may be holds, which files may be notes
  and which names are ignored.
- **Planning.** It chooses which jobs share, tells which are blocked, and proposes a run early. A
  printed ink hurries no run. A run on hold loses its folder just when the diary can't finish it on
  time, and an ended hold changes no sharing or booking.
- **The diary.** It reads `closed.txt`, `inks.txt`, `printed.txt` and the sheets on a ticket. The
  diary is given the right runs, with their holds, inks and sheets, and takes runs and inks in the
  right order. A lot gets the earliest or latest day with room. `DIARY.txt` says what was booked, and
  which jobs will be late.
- **Writing runs.** Tickets, drawings and `run.json` say what was planned. Runs are made, moved and
  withdrawn on the disk as the plan says. That includes moving a run on when its day comes, taking
  one back when a job is put on hold, and removing a job's old run before its new one appears.
- **Keeping records.** The records are saved, and a job is recorded as frozen just as its `run.json`
  has it. A withdrawal never passes for a vanished run. The program tells which jobs still need
  printing, and carries the list to warn of from one step and one pass to the next.
- **Reporting.** `STATUS.txt` agrees with the folders, and lists a planned run that has none as held
  up. Warnings are worded rightly and reach `WARNINGS.txt`. The warnings about runs, and about orders
  that are dropped in them, are given when they should be.
- **Watching.** The program notices drags and new days.

## Working on it

A change has to pass `stet prove --thorough`, and then `stet test --thorough --scripts`. Start
reading at `Pass.run` in src/passes.stet, which calls each step of a pass in turn. Each module begins
by saying what it's for, and its own tests are beside it.

The tests in src/scenes/ run the whole program on a simulated machine, with a file for each topic.
They drag runs, drop runs and orders in them, take their files and revise artwork before each file
operation of a pass, and they try kills, power cuts and a failing or nearly full disk.
src/scenes/model.tests compares generated days at the studio with a plain model, src/diaries.tests
compares generated diaries with a model that books a day at a time, and src/schedule.tests compares
generated plans with and without their ended holds.

The scripts in test/ run the built program on a real disk. One of them has 1,000 orders that change
while runs are taken, and one has years of work in the diary.
