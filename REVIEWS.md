# Reviews

## 2027-01-09, at 926412d

**No bug found in the program.** One promise in README.md was false (case 1 below). The program
follows NOTES.md and the diary's order of booking there, so the promise is what gets corrected.

### What was tried
All of it was on the built program and a real disk.
- 700 random studios of 24 passes each, with holds, revisions, drags, closed days and printed inks,
  checked from the files alone by a separate script. Taking out ended holds changed no plan or diary.
  "Today" was only a Friday, a Saturday or a Sunday, by changing the time zone.
- Odd hold lines, sizes and quantities, and dates in the years 0 and 9999. Names of 255 bytes, with
  control characters or not in UTF-8. Artwork 1,990 folders deep, and a whole studio inside an order.
- 300 passes with a kill at a random moment, a note rewritten nonstop under the watcher, orders/ and
  printing/ replaced while in use, each folder as a link, and run.json and frozen.json cut short.
- An order of 20,000 files, and up to 10,000 orders. The slowest was 10,000 on one paper and ink,
  half with hold lines: 27 s for the first pass, and 18 s for the next. With 1,000 that took 0.3 s.

### For the owner to decide
Each was seen. Today is Saturday 2027-01-09, and other dates are in that month. Unless a case says
otherwise, an order is 500 pieces of 3.5 x 2 in, in black on Cotton 300, due on the 29th.

1. **One job's hold can make another late, or cost it its folder.** Ann has 42,000 pieces in red, due
   on the 22nd, with `hold: 2027-01-20`. Bo is due on the 22nd and dee on the 21st. All are on time.
   Give bo `hold: 2027-01-20`: he leaves dee's run and takes ann's only day, so she's late and has no
   folder. README.md said that this "never happens to a job because of another's hold". A job with no
   hold can be made late too: have ann and bo due on the 14th, dee on the 13th, and only bo on hold,
   until the 12th. Both cases warn.
2. **A job on hold can be late though the press is idle for weeks.** Ann has 42,000 pieces in red,
   with `hold: 2027-01-27`, and bo has no hold. Bo's 6 minutes are booked on the 27th, her only day, so
   she's late and has no folder. The warning says that the press is too busy, yet the 11th to the 26th
   are empty, and bo is told to wait. Should a run on hold be booked first?
3. **A hold that's worded a little differently is ignored, with no warning.** `Hold until: 2027-01-20`,
   `on hold: 2027-01-20`, `hold 2027-01-20` and the ticket's own `hold until 2027-01-20` are all
   remarks, so a 420 x 297 mm job with one is proposed at once. Should such a line warn?
4. **A job that its hold makes late can't be dragged to printing/,** since it has no folder, as with
   `hold: 2027-01-28`. The ticket says "I may still drag its run". This is NOTES.md's open question.
5. **A job can be printed twice with no warning,** in three ways that the rules allow:
   - Copy orders/ann to "ann (copy)" before she's frozen. Both go on one sheet.
   - Drag her run out of the studio, and take her order out of orders/ for one pass. Once it's back,
     she's proposed again.
   - Lose .pressruns/ after her frozen run was deleted.
6. **An outdated run that has lost its run.json stays in proposed/.** Delete that file, and put its job
   on hold. The new run waits, and the old one keeps its ticket and artwork. Its warning says that it
   "isn't a run", and not "Don't print".
7. **Half an upload can be proposed,** if its name doesn't have one of the three endings. A paused
   Safari download, back.pdf.download/back.pdf, is taken for finished artwork.
8. **Two inks can be counted as one, so the job starts a day late.** That's so for `inks: black red`,
   for `red` on the line below `inks: black`, and for a double hit written as `black, black`.
9. **Lifting a frozen job's hold gets advice that doesn't work.** Removing the line warns of an edit,
   and says to rename the folder to print the new version. The renamed order is then refused as a copy.

## 2027-01-09, at d56d398

**One bug found.** This review looked where the one above didn't. Orders are as described there.

### Bug: a run that's moved away a file at a time can be proposed again with no warning
A move to another disk may copy and delete each file in turn, and pause on large artwork.

- **Input.** With the watcher running, ann's 420 x 297 mm job is proposed. `$run` is her run's folder,
  and usb/ is outside the studio. The pause stands for a slow copy of the artwork.

      mv "$run/run.json" usb/; sleep 2
      mv "$run/artwork" "$run/sheet.svg" "$run/ticket.txt" usb/; rmdir "$run"

- **The right answer.** If ann is offered again, a warning says that she may already have been
  printed. README.md says that dragging a run away warns, and rule 7 is there so that no job is
  printed twice unawares. The ticket on vanished runs called this outcome the worst of its faults.
- **What it did.** usb/ has the whole run. The same run is whole in proposed/ too, STATUS.txt lists it
  as proposed, and there's no WARNINGS.txt. The log shows it withdrawn and proposed twice more. The
  only other sign is that `rmdir` fails, since the folder isn't empty.
- **How far it goes.** With one pass during the artwork's copy, 8 of the 24 orders in which the four
  entries can go end like this. One `mv` of the folder warns, as did four slow moves by
  `tar --remove-files`, though one of those lost sheet.svg when the run was made again under it. No
  file manager was tried. NOTES.md says that a run that's only damaged hasn't vanished, so each pass
  alone follows it, and that line may have to change too.

### What was tried
All of it was on the built program and a real disk, with its clock shifted where a case needed that.
- 200 random studios, each over 45 steps of up to four days, with holds that end, drags, deletions,
  closed days and printed inks, under random press settings. A separate model agreed with every diary,
  last day and vanished run's warning, and with each decision but whether a sheet is full. Each
  sheet.svg had the right sizes, margins and quantities.
- The watcher over midnight in four time zones, at changes of the clocks and at New Year. Each hold
  ended within a minute. Eight watchers with about 100 random changes each always agreed with a fresh
  `--once` within two seconds, leaked no files or watches, and then went idle.
- Unreadable folders and files, pipes, loops of links and overlong paths, before and after the watcher
  started. A log on a full disk, a replaced studio, and 407 odd names for orders, files and papers.
- Studios made by four earlier versions. No frozen job seemed edited, and only runs with hold lines
  were replaced.
- 10,000 frozen jobs (under 1 s a pass), 3,000 runs that vanish at once (14 s), 2,000 crowded orders,
  half on hold (3 s), tiny pieces on a large sheet, and 3 GB of artwork (under 4 MB of memory).

### For the owner to decide
Each was seen, and the rules allow each. These are besides the nine above.

1. **A revised note under another name is taken for artwork, with no warning.** Put "note (1).txt"
   beside note.txt, with 5,000 pieces and a hold. A 420 x 297 mm job is still proposed, for 500. An
   order with only note.txt and note.txt.bak is proposed too, though it has no artwork.
2. **A copy of a run in done/ cancels its jobs for good, with no warning.** Back up waiting/ into
   done/backup/. Ann's run is withdrawn, and she's in none of the three reports, though she was never
   printed. Deleting the backup doesn't bring her back. Should a run that's frozen straight into done/
   while its original is still on offer get a warning?
3. **An order that's dropped in a run is deleted.** Drag orders/ann onto her waiting run by accident.
   The next pass deletes the run and the order with it, so no copy of her artwork is left. There's no
   warning. README.md only says not to save work in runs.
4. **An ink that takes several days makes jobs seem late from its second day.** Ann has 126,000 pieces
   (three days), due on the 15th, and is dragged to printing/ on the 11th. Bo is in red, due on the
   18th, with `hold: 2027-01-14`. Both are on time. On the 12th all three of her days are booked again,
   since printed.txt can't mark part of an ink. Both are then called late, and bo loses his folder.
5. **Taking a proposed run can make an urgent job late.** On the 11th, ann has 6,000 pieces of
   420 x 297 mm, due on 2027-06-30, and is proposed because her sheet is full. Bo, in red and due on
   the 14th, is told to wait. Drag her run to printing/: it takes the next three days, and he's late.
   The warning only comes once she's frozen.
6. **An upload under a hidden name doesn't keep its order back.** While .back.pdf.Xy12Ab, named as
   rsync does, is open for writing, the order is proposed with front.pdf alone.
7. **Two small things.** If .pressruns/ is deleted while the watcher runs, a second copy is no longer
   refused. A tab in a remark is shown on the ticket as a replacement character.
