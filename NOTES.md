# Notes

## Open questions
None.

## Rules that must always hold
1. No job is in two runs, so nobody's order is printed twice.
2. Pieces on a sheet never overlap, and never run into its margin.
3. A frozen run is never altered or deleted, wherever in waiting/ or proposed/ it's dropped, and an
   edit to one of its orders gets a warning.
4. No job is held for a better grouping beyond its last day to start.
5. No order is overlooked: it's in a run, or a warning says why it isn't.
6. Every job gets the paper, inks and size that it asked for, and at least its quantity.
7. A job whose run was taken away, whole or in part, is never offered again without a warning, while
   its order stays.
8. A run that STATUS.txt lists as proposed or waiting was in that folder when the pass ended. A
   pass that fails may leave an earlier STATUS.txt and DIARY.txt, and warns that they may be out of
   date.
9. A run only waits if the diary starts it after today and finishes it on time.
10. No day is booked beyond 480 minutes or while the studio is closed, and each lot of a booked run
    is booked once, in order.
11. A job isn't proposed while it's on hold.
12. Once its day has come, a hold never changes what's proposed or booked.
13. An order that's dropped in a run is never altered or deleted.

## Other rules
These are the ones that neither SPEC.md nor README.md gives. The *shelves* are waiting/ and proposed/.

### Orders
- Only a folder directly in orders/ is an order. A note.txt further down is artwork, with a warning.
- Names that start with a dot or end in `~` are ignored, as are Thumbs.db and desktop.ini.
- Names of papers and inks ignore case and extra spaces.
- A piece's sides are at least 10 mm, and a quantity is at most a billion. Names of sizes, such as
  A7, are refused, since they differ between countries.
- A refused order is taken out of its run. Its warning gives the first of these that applies:
  1. It has a link or a pipe in it, a file that's unreadable or open for writing, no artwork, or a
     note that's missing, is wrong or gives a field twice.
  2. Its note has two `hold:` lines, or one that isn't a date. They're read as `due:` is.
  3. An artwork file's name has one of the endings of an unfinished download, in any case.
  4. All of its artwork files are empty.
  5. A file beside note.txt has ".txt" and the word "note" in its name. The first is named.
  6. A remark has the word "hold", even beside a proper hold line. The first is quoted.
  7. An ink's name has any of `& + / ;`, or the word "and", as "black-and-red" has.
  8. Its piece doesn't fit inside the margins.
- Those words count in any case, with no letter on either side, even an accented one. A digit beside
  "and" joins it, as in "and2", but "note2" and "hold2" still have their words.
- An order that's frozen and hasn't changed gets no warning for 2 to 8.

### Planning
- A job's last day to start is counted back from its due date in working days, as if it had the press
  to itself. Those are Monday to Friday, apart from the days in closed.txt.
- Each ink takes a working day for every `--sheets-per-day` sheets, or part of that. The work ends
  on the working day before the due date. "Today" is in the machine's time zone.
- Jobs only share if they have exactly the same inks, in any order. A job joins a run only if that
  takes at most 100 sheets more than printing the two apart, and no more days than either. Those
  that are due first are placed first.
- A sheet is full when it couldn't take another piece as small as its smallest, even with just one
  piece for each job.
- A run's name and ticket have its last day to start, so closed days that move it make a new run.
  Its ticket lists its inks alphabetically, whatever inks.txt says.
- A held-up run's warning names its jobs and its last day to start, and says so once that has come
  or passed. A shared run that the disk refuses isn't split up, so all of its jobs are held up.

### Finding runs
- A run is known by a readable run.json, under any name and at any depth. But one inside an ignored
  folder of a shelf isn't on offer. In printing/ and done/, a subfolder's artwork/ isn't searched.
- What a client sent never counts as a run. That's told by the outer run's run.json, or, if that's
  lost, by what the client's order has now.
- Anything in printing/ that has no run in it, and isn't inside one, gets a warning. In done/, only
  a link, a folder that can't be listed or a damaged run.json does. None of them freezes anything.

### Frozen runs
- A run may be dragged or copied to printing/ or done/, alone or with its whole shelf, which is then
  made again. A copy's original is withdrawn once the copy is whole.
- Nothing unfreezes a run. One that's dragged back to a shelf is left there, with a warning.
- A frozen job's copy gets a warning. Removing a frozen job's order only gets one while its run is in
  printing/.
- If an old run turns up in printing/ with a job that another run has frozen, that job stays with
  the first run and the printer is warned. The old run's other jobs are frozen with it.
- A run in printing/ gets a warning if it's inside another, or if a run in done/ has any of its jobs.
  Two runs in done/ don't.

### Runs and orders that are out of place
- A run that's in a subfolder of a shelf, or anywhere inside another run there, is left where it is,
  with a warning to move it back to waiting/. That says "Don't print" if any of its orders has
  changed, gone or been frozen. Without a readable run.json, it's deleted with a run that it's in.
- A dropped order is known by a note.txt, at any depth and even in a hidden folder, that the run
  wasn't made with. One that came as artwork counts too if it's changed or unreadable. Each gets a
  warning that names its folder, and moves with its run.
- A run with a folder that can't be listed is kept as if it had an order in it, but only gets a
  warning once it's out of date.
- While a run is misplaced, or is kept for what's inside it, no other run is made for its jobs, even
  on their last day.

### Vanished runs
- A run has vanished if it was on a shelf, wasn't withdrawn by the program, and is now nowhere that
  runs count. So has one that lacks a file, even if it's out of place or a spare copy. A link or a
  folder in a file's place doesn't count as the file. Each job's warning names the run, and lasts
  until the job is frozen or its order is gone, even if the run is put back.
- A run whose run.json is there but can't be read only counts as changed if it's directly on a shelf
  under its own name, and otherwise has vanished. If it was made before .pressruns/ recorded each
  run's files, missing artwork isn't noticed.

### Holds
- A run is on hold until the latest hold of its jobs. That's its reason in STATUS.txt, and it hurries
  no other run. A hold has no effect in printing/, but adding, changing or removing one is an edit.
- A job on hold only shares a run if the hold ends by each job's last day to start. If the diary then
  can't finish the run on time, each of its jobs on hold gets a run of its own, and the rest are
  planned together without them.
- A run on hold has no folder if the diary has it late or leaves it out. It keeps any days that it
  has in the diary.
- A ticket has `hold until` and the date under the job's due date.
- A run with a hold line has the name that it would have without, and then a second digest. So a
  changed hold makes a new run, but doesn't change its place in the order of names.

### The diary
- In closed.txt, inks.txt and printed.txt, blank lines and repeats are ignored. A bad line or an
  unreadable file is skipped, with a warning. A link counts as unreadable.
- A range in closed.txt includes both ends, and has at most 366 days. A backward one is a bad line.
- In inks.txt, a line is bad if a note couldn't give it as one ink. Among unlisted inks, accented
  letters come after z, as on tickets.
- In printed.txt, a line is bad unless it's one of the run's inks. The file only counts in printing/.
- A run is printed ink by ink. Each unfinished ink goes in lots of `--sheets-per-day` sheets, and then
  any remainder. Lots aren't split, and a run gets at most one a day.
- Even today has all 480 minutes. A lot takes 480 × its sheets ÷ sheets a day, rounded up. Each lot
  after a day's first adds `--setup-minutes`, and each different ink after its first adds
  `--wash-minutes`. Both default to 30, and take 0 to 480.
- Each pass books afresh, from today on, in three rounds. Each takes runs in order of the names that
  their tickets were made with, whatever their folders are called. But round 2 first takes the runs
  that are still on hold, latest hold first and then by name.
  1. Each run in printing/. Each lot goes on the earliest day with room.
  2. Each planned run, held up or not, backward from its last lot. Each goes on the latest day with
     room that leaves the finishing days before the run's first due date, or else none is booked.
  3. The runs that didn't fit, as in round 1.
- A run in printing/ has the sheets that its ticket now gives, and the due dates that were frozen.
  Copies of it are booked once, by the first ticket that gives its sheets, and an ink is finished if
  any copy's printed.txt says so.
- A run in printing/ is left out, with a warning, if its sheets can't be told or it has over 250 lots
  left. It still hurries the runs whose inks it has all still to print.
- A run that isn't on hold is proposed if round 2 starts it today or can't fit it. Unless its last
  day has come or passed, the reason is that the press is busy later, even if its sheet is full too.
- A late job's "ready" date is the day after its finishing ends, which may not be a working day. A
  run with no lots left has no late jobs.
- A planned run that's only late because the press is busy gets a warning that names its late jobs.
  A run that's late in any case doesn't, even for its other jobs, and nor does one in printing/.

### Passes and failures
- The program replans after half a second of quiet, or five seconds of constant change, and once a
  minute in any case. So a run is proposed within about a minute of the start of its last day.
- If a record in .pressruns/ is damaged or can't be read or saved, or printing/ or done/ can't be
  read, planning stops with a warning. The warnings of vanished runs stay beside it.
- If DIARY.txt can't be written, the pass goes on, with a warning that it may be out of date.
- `--once` exits with 1 if the folders couldn't be made to match the plan, as when a run is held up.
  A warning about an order, even a dropped one, or about a hold, a vanished run, the diary or its
  three files, doesn't change the exit code. A wrong option or a missing orders/ or printing/ exits
  with 2.
