# Reviews

## 2027-01-09, at 926412d

**No bug found in the program.** One promise in README.md was false (case 1 below). The program
follows NOTES.md and the diary's order of booking there, so the promise is what gets corrected.

### What was tried
All of it was on the built program and a real disk.
- 700 random studios of 24 passes each, with holds, revisions, drags, closed days and printed inks,
  checked from the files alone by a separate script. Taking out ended holds changed no plan or diary.
  "Today" was only a Friday, a Saturday or a Sunday, by changing the time zone.
- Odd hold lines, sizes and quantities, and dates in the years 0 and 9999. Names of 255 bytes, with
  control characters or not in UTF-8. Artwork 1,990 folders deep, and a whole studio inside an order.
- 300 passes with a kill at a random moment, a note rewritten nonstop under the watcher, orders/ and
  printing/ replaced while in use, each folder as a link, and run.json and frozen.json cut short.
- An order of 20,000 files, and up to 10,000 orders. The slowest was 10,000 on one paper and ink,
  half with hold lines: 27 s for the first pass, and 18 s for the next. With 1,000 that took 0.3 s.

### For the owner to decide
Each was seen. Today is Saturday 2027-01-09, and other dates are in that month. Unless a case says
otherwise, an order is 500 pieces of 3.5 x 2 in, in black on Cotton 300, due on the 29th.

1. **One job's hold can make another late, or cost it its folder.** Ann has 42,000 pieces in red, due
   on the 22nd, with `hold: 2027-01-20`. Bo is due on the 22nd and dee on the 21st. All are on time.
   Give bo `hold: 2027-01-20`: he leaves dee's run and takes ann's only day, so she's late and has no
   folder. README.md said that this "never happens to a job because of another's hold". A job with no
   hold can be made late too: have ann and bo due on the 14th, dee on the 13th, and only bo on hold,
   until the 12th. Both cases warn.
2. **A job on hold can be late though the press is idle for weeks.** Ann has 42,000 pieces in red,
   with `hold: 2027-01-27`, and bo has no hold. Bo's 6 minutes are booked on the 27th, her only day, so
   she's late and has no folder. The warning says that the press is too busy, yet the 11th to the 26th
   are empty, and bo is told to wait. Should a run on hold be booked first?
3. **A hold that's worded a little differently is ignored, with no warning.** `Hold until: 2027-01-20`,
   `on hold: 2027-01-20`, `hold 2027-01-20` and the ticket's own `hold until 2027-01-20` are all
   remarks, so a 420 x 297 mm job with one is proposed at once. Should such a line warn?
4. **A job that its hold makes late can't be dragged to printing/,** since it has no folder, as with
   `hold: 2027-01-28`. The ticket says "I may still drag its run". This is NOTES.md's open question.
5. **A job can be printed twice with no warning,** in three ways that the rules allow:
   - Copy orders/ann to "ann (copy)" before she's frozen. Both go on one sheet.
   - Drag her run out of the studio, and take her order out of orders/ for one pass. Once it's back,
     she's proposed again.
   - Lose .pressruns/ after her frozen run was deleted.
6. **An outdated run that has lost its run.json stays in proposed/.** Delete that file, and put its job
   on hold. The new run waits, and the old one keeps its ticket and artwork. Its warning says that it
   "isn't a run", and not "Don't print".
7. **Half an upload can be proposed,** if its name doesn't have one of the three endings. A paused
   Safari download, back.pdf.download/back.pdf, is taken for finished artwork.
8. **Two inks can be counted as one, so the job starts a day late.** That's so for `inks: black red`,
   for `red` on the line below `inks: black`, and for a double hit written as `black, black`.
9. **Lifting a frozen job's hold gets advice that doesn't work.** Removing the line warns of an edit,
   and says to rename the folder to print the new version. The renamed order is then refused as a copy.
