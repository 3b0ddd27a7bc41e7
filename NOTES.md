# Notes

## Open questions
None.

## Rules that must always hold
1. No job is in two runs, so nobody's order is printed twice.
2. Pieces on a sheet never overlap, and never run into its margin.
3. A frozen run is never altered or deleted, wherever in waiting/ or proposed/ it's dropped, and an
   edit to one of its orders gets a warning. That holds whatever the diary, closed.txt, inks.txt or
   printed.txt says.
4. No job is held for a better grouping beyond its last day to start.
5. No order is overlooked: it's in a run, or a warning says why it isn't.
6. Every job gets the paper, inks and size that it asked for, and at least its quantity.
7. A job whose run was taken away, whole or in part, is never offered again without a warning, while
   its order stays.
8. A run that STATUS.txt lists as proposed or waiting was in that folder when the pass ended. A
   pass that fails may leave an earlier STATUS.txt and DIARY.txt, and warns that they may be out of
   date.
9. A run only waits if the diary starts it after today and finishes it on time.
10. No day is booked beyond 480 minutes or while the studio is closed, and each lot of a booked run
    is booked once, in order.
11. A job isn't proposed while it's on hold.
12. Once its day has come, a hold never changes what's proposed or booked.
13. An order that's dropped in a run is never altered or deleted.

## Other rules
- A job's last day to start is counted back from its due date in working days, as if it had the press
  to itself. Those are Monday to Friday, apart from the days in closed.txt.
- Each ink takes a working day for every `--sheets-per-day` sheets, or part of that. The work ends
  on the working day before the due date. "Today" is in the machine's time zone.
- Only jobs with the same paper and exactly the same inks, in any order, share a run. Pieces may be
  turned, so the paper's grain is ignored.
- A job joins a run only if that takes at most 100 sheets more than printing the two apart, and no
  more days than either. Those that are due first are placed first.
- A shared run that the disk refuses isn't split up, so all of its jobs are held up.
- A sheet is full when it couldn't take another piece as small as its smallest, even with just one
  piece for each job.
- A ticket's count of sheets has no allowance for spoilage. Bleed has to fit in the gap.
- Names of papers and inks ignore case and extra spaces. A note that gives a field twice is refused.
- An order can't be planned if an ink's name has any of `& + / ;`, or the word "and" in any case, as
  "black-and-red" has.
- An order is still being written while an artwork file's name ends in `.part`, `.filepart` or
  `.crdownload`, in any case. If all of its artwork files are empty, it has no artwork.
- An order can't be planned if another file beside its note.txt has, in its name and in any case,
  ".txt" and the word "note" with no letter on either side. The warning names the first such file.
- An order that's frozen and hasn't changed gets no warning for such inks, such files, a wrong hold
  line or a remark about a hold.
- A piece's sides are at least 10 mm, and a quantity is at most a billion. Names of sizes, such as
  A7, are refused, since they differ between countries.
- A note has no limit on its size, and one of 100 MB can make a run of 900 MB.
- An order is taken out of its run, with a warning, while its note is wrong, it has no artwork, it
  has a link or a pipe in it, or one of its files is unreadable or known to be open for writing.
- Only a folder directly in orders/ is an order. A note.txt further down is artwork, with a warning.
- Names that start with a dot or end in `~` are ignored, as are Thumbs.db and desktop.ini. But a run
  counts under any name, except inside such a folder in waiting/ or proposed/.
- A run is frozen at any depth in printing/ or done/, as in done/january/. One that's inside another
  run in printing/ gets a warning too. A subfolder's artwork/ isn't searched there.
- In waiting/ and proposed/, a run that's dropped in artwork/, at any depth, is like any run inside
  another. What a client sent never counts as a run. That's told by the outer run's run.json, or, if
  that's lost, by what the client's order has now.
- A run is known by its run.json. Without a readable one, it's deleted with a run that it's in.
- A dropped order is known by a note.txt, at any depth and even in a hidden folder, that the run
  wasn't made with. One that came as artwork counts too if it's changed or unreadable. Each gets a
  warning that names its folder, which doesn't change the exit code. It moves with its run, and
  gets no warning in printing/ or done/.
- A run with a folder that can't be listed is kept as if it had an order in it, but only gets a
  warning once it's out of date.
- Nothing unfreezes a run. Dragging it out of printing/, or deleting it, doesn't replan its jobs.
- A job is its folder's name. So a frozen order that's renamed and edited is a new job. One with the
  same note and artwork as a frozen job, apart from any hold, gets a warning, and isn't planned.
- Removing a frozen job's order gets a warning only while its run is in printing/.
- All of waiting/ or proposed/ may be dragged into printing/ at once. The folder is then made again.
- A run may be copied into printing/, or renamed there. A copy's original is withdrawn once the copy
  is whole. A frozen run that's dragged back to proposed/ or waiting/ is left there, with a warning.
- A run that's put in a subfolder of waiting/ or proposed/ is left there, with a warning to move it
  back to waiting/. That says "Don't print" if any of its orders has changed, gone or been frozen.
- No other run is made for a misplaced run's jobs until it's moved, even on their last day. An
  outdated run isn't withdrawn while it has another run or an order in it. Other jobs are planned
  apart from the jobs of such runs, so they aren't held up too.
- A planned run that isn't in its folder, for any reason, is under "Held up" in STATUS.txt. Its
  warning names its jobs and its last day to start, and says so once that has come or passed.
- If an old run turns up in printing/ with a job that another run has frozen, that job stays with
  the first run and the printer is warned. The old run's other jobs are frozen with it.
- A run in printing/ gets a warning if a run in done/ has any of its jobs. Two runs in done/ don't.
- Anything in printing/ that holds no run, and isn't inside one, gets a warning. In done/, only a
  link, a folder that can't be listed or a damaged run.json does. None of them freezes anything.
- A run has vanished if it was in waiting/ or proposed/, can't be found, and wasn't withdrawn by the
  watcher. Its jobs are planned again, each with a warning that names the run. That lasts until the
  job is frozen or a pass finds its order gone, even if the run is put back. So an order that's taken
  out of orders/ and put back later, or renamed, is offered with no warning, like a new one.
- A run that's moved where runs don't count, such as a hidden folder of waiting/, has vanished too.
  So has one that lacks a file that it was made with, even if it's out of place or a spare copy. A
  link or a folder in a file's place doesn't count as the file.
- A run whose files are only changed hasn't vanished, so long as it has a readable run.json, or is
  directly in waiting/ or proposed/ under its own name. If its run.json can't be read, and it was
  made before .pressruns/ recorded each run's files, missing artwork isn't noticed.
- If a record in .pressruns/ is damaged or can't be read or saved, or printing/ or done/ can't be
  read, planning stops with a warning. The warnings of vanished runs stay beside it.
- The watcher replans after half a second of quiet, or five seconds of constant change, and once a
  minute in any case. So a run is proposed within about a minute of the start of its last day.
- `--once` exits with 1 if the folders couldn't be made to match the plan, as when a run is held up.
  A warning about an order, a hold, a vanished run, the diary or its three files doesn't change the
  exit code. A wrong option or a missing orders/ or printing/ exits with 2.

### Holds
- A note may have one `hold:` line, whose label and date are read like those of `due:`. Two, or one
  that isn't a date, make the note wrong. The job is on hold before that day.
- A remark with the word "hold", in any case and with no letter on either side, keeps its order from
  being planned, even beside a proper hold line. Accented letters count, and digits don't. The
  warning quotes the first such remark.
- A run is on hold until the latest hold of its jobs. That's its reason in STATUS.txt. It isn't
  proposed for any reason, and hurries no other run.
- A job on hold only shares a run if the hold ends by each job's last day to start. If the diary then
  can't finish the run on time, each of its jobs on hold gets a run of its own, and the rest are
  planned together without them.
- A run on hold that the diary has late, or leaves out, is in neither waiting/ nor proposed/. It's
  under "Held up", with a warning, and keeps any days that it has in the diary. To take it, the
  printer changes its hold line.
- A ticket has `hold until` and the date under the job's due date, even after that day.
- A run with a hold line has the name that it would have without, and then a second digest. So a
  changed hold makes a new run, but doesn't change its place in the order of names.
- A hold has no effect in printing/. Adding, changing or removing a frozen job's hold is an edit.

### The diary
- closed.txt, inks.txt and printed.txt have one entry a line. Blank lines and repeats are ignored. A
  bad line or an unreadable file is skipped, with a warning. A link counts as unreadable.
- A range in closed.txt includes both ends, and has at most 366 days. A backward one is a bad line.
- In inks.txt, a line is bad if a note couldn't give it as one ink. Unlisted inks follow the listed
  ones alphabetically, with accented letters after z, as on tickets.
- In printed.txt, a line is bad unless it's one of the run's inks. The file only counts in printing/.
- A run in printing/ only hurries a waiting run if it still has all of that run's inks to print,
  whether or not it's booked.
- A run is printed ink by ink, in ink order. Each unfinished ink goes in lots of `--sheets-per-day`
  sheets, and then any remainder. Lots aren't split, and a run gets at most one a day.
- A working day, even today, has 480 minutes. A lot takes 480 × its sheets ÷ sheets a day, rounded up.
  Each lot after a day's first adds `--setup-minutes`, and each different ink after its first adds
  `--wash-minutes`. Both default to 30, and take 0 to 480.
- Each pass books afresh, from today on, in three rounds. Each takes runs in order of their names,
  which are those that their tickets were made with, whatever their folders are called. But round 2
  first takes the runs that are on hold, latest hold first and then by name. An ended hold isn't one.
  1. Each run in printing/. Each lot goes on the earliest day with room.
  2. Each planned run, held up or not, backward from its last lot. Each goes on the latest day with
     room that leaves the finishing days before the run's first due date, or else none is booked.
  3. The runs that didn't fit, as in round 1.
- Rounds 2 and 3 book nothing of a run before its hold ends.
- A run in printing/ has the sheets that its ticket now gives, and the due dates that were frozen.
  Copies of it are booked once, by the first ticket that gives its sheets, and an ink is finished if
  any copy's printed.txt says so.
- A run with over 250 lots left, or whose sheets can't be told, isn't booked, never waits, and gets a
  warning.
- A run that isn't on hold is proposed if round 2 starts it today or can't fit it. Unless its last
  day has come or passed, the reason is that the press is busy later, even if its sheet is full too.
- A late job's "ready" date is the day after its finishing ends, which may not be a working day. A
  run with no lots left has no late jobs.
- A planned run that's only late because the press is busy gets a warning that names its late jobs.
  A run that's late in any case doesn't, even for its other jobs, and nor does one in printing/.
- Apart from holds, the diary doesn't change which jobs share. A planned run keeps its name and files
  unless closed days move its last day, so its ticket lists its inks alphabetically, whatever
  inks.txt says.
- If DIARY.txt can't be written, the pass goes on, with a warning that it may be out of date.
