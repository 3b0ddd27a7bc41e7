#!/usr/bin/env python3
"""Runs the built program, $PROGRAM, on more work than the press can do, with runs of up to 250 lots
and jobs on hold. Then checks the diary's rules from the files alone, with none of its code."""
import collections
import datetime
import math
import os
import random
import re
import subprocess
from pathlib import Path

ORDER_COUNT = 600
HELD_COUNT = 200
SHEETS_PER_DAY = 2000
INKS = [f"ink{number}" for number in range(40)]
studio = Path("studio")
rng = random.Random(1)
parse_date = datetime.date.fromisoformat


def days_from(day, count):
    return day + datetime.timedelta(count)


def write_order(number):
    """The first few orders have the most lots that can be booked, and are due as late as can be."""
    inks = rng.sample(INKS, rng.randint(1, 3))
    quantity = rng.choice([100, 500, 5_000, 20_000, 100_000])
    due = days_from(datetime.date.today(), rng.randrange(1500))
    if number < 20:
        inks, quantity, due = inks[:1], 10_500_000, datetime.date.max
    hold = f"hold: {days_from(due, -rng.randrange(300))}\n" if number >= ORDER_COUNT else ""
    folder = studio / "orders" / f"job{number}"
    folder.mkdir(parents=True)
    (folder / "art.pdf").write_text(f"artwork {number}")
    (folder / "note.txt").write_text(
        f"size: 3.5 x 2 in\npaper: cotton\ninks: {', '.join(inks)}\nquantity: {quantity}\ndue: {due}\n"
        + hold
    )


def replan():
    subprocess.run([os.environ["PROGRAM"], "studio", "--once"], check=True, capture_output=True)


def contents(folder):
    return {path: path.read_bytes() for path in folder.rglob("*") if path.is_file()}


def field(run, label):
    return re.search(f"^{label} +(.*)", (run / "ticket.txt").read_text(), re.M)[1]


def is_open(day):
    return day.weekday() < 5 and day not in closed


def finishing_after(day):
    day = days_from(day, 1)
    return day if is_open(day) else finishing_after(day)


def check_days(diary):
    """Returns each run's lots, as (day, ink, sheets), after checking the days that they're on."""
    booked = collections.defaultdict(list)
    for date, minutes, lines in re.findall(r"^(\S+): (\d+) min.*\n((?:  .*\n)+)", diary, re.M):
        day = parse_date(date)
        lots = re.findall(r"  (\S+): (\d+) sheets? of (.*)", lines.replace(",", ""))
        printing = sum(math.ceil(480 * int(sheets) / SHEETS_PER_DAY) for _, sheets, _ in lots)
        changes = len(lots) - 1 + len({ink for ink, _, _ in lots}) - 1
        assert int(minutes) == printing + 30 * changes <= 480 and day >= today and is_open(day), day
        for ink, sheets, name in lots:
            booked[name].append((day, ink, int(sheets)))
    return booked


def check_run(run, lots):
    """Returns the lines for the run's late jobs, after checking its lots against its ticket."""
    inks = set(field(run, "Inks").split(", ")) - {finished.get(run)}
    in_order = [ink for ink in listed + sorted(inks - set(listed)) if ink in inks]
    whole, rest = divmod(int(re.sub(r"\D", "", field(run, "Sheets"))), SHEETS_PER_DAY)
    sizes = [SHEETS_PER_DAY] * whole + ([rest] if rest else [])
    assert [lot[1:] for lot in lots] == [(ink, size) for ink in in_order for size in sizes], run
    days = [lot[0] for lot in lots]
    assert days == sorted(set(days)), run
    if not days:
        return []

    holds = re.findall(r"^   hold until (.*)", (run / "ticket.txt").read_text(), re.M)
    for hold in map(parse_date, holds):
        assert run.parent.name == "printing" or days[0] >= hold, run
        assert run.parent.name != "proposed" or today >= hold, run

    finishing = finishing_after(days[-1])
    jobs = re.findall(r"^\d+\. (.*)\n.*, due (.*)", (run / "ticket.txt").read_text(), re.M)
    late = [(job, days_from(finishing, 1)) for job, due in jobs if parse_date(due) <= finishing]
    assert run.parent.name != "waiting" or (days[0] > today and not late), run
    return late


def check_withheld(job, lots):
    """Returns the line for a late job that has no run in a folder, after checking its hold."""
    note = (studio / "orders" / job / "note.txt").read_text()
    due, hold = (parse_date(re.search(f"{label}: (.*)", note)[1]) for label in ["due", "hold"])
    finishing = finishing_after(lots[-1][0])
    assert today < hold <= lots[0][0] and due <= finishing, job
    assert f" of {job} is on hold until {hold}" in (studio / "WARNINGS.txt").read_text(), job
    return job, days_from(finishing, 1)


(studio / "printing").mkdir(parents=True)
for number in range(ORDER_COUNT + HELD_COUNT):
    write_order(number)
replan()

finished = {}
for run in sorted((studio / "waiting").iterdir())[::25]:
    taken = run.rename(studio / "printing" / run.name)
    if rng.random() < 0.5:
        finished[taken] = field(taken, "Inks").split(", ")[0]
        (taken / "printed.txt").write_text(finished[taken].upper())
listed = rng.sample(INKS, 20)
(studio / "inks.txt").write_text("\n".join(listed))
spans = [(days_from(datetime.date.today(), rng.randrange(1500)), size) for size in [366] + [5] * 30]
closed = {days_from(first, count) for first, size in spans for count in range(size)}
(studio / "closed.txt").write_text(
    "".join(f"{first} to {days_from(first, size - 1)}\n" for first, size in spans)
)
frozen = contents(studio / "printing")
replan()

today = parse_date((studio / "STATUS.txt").read_text().split()[3])
diary = (studio / "DIARY.txt").read_text()
booked = check_days(diary)
runs = [run for folder in ["waiting", "proposed", "printing"] for run in (studio / folder).iterdir()]
held_up = (studio / "STATUS.txt").read_text().partition("\nHeld up\n")[2]
withheld = re.findall(r"^  (\S.*)\n.* sheets? of (.*)", held_up, re.M)
late = sorted(
    [job for run in runs for job in check_run(run, booked.pop(run.name, []))]
    + [check_withheld(job, booked.pop(name)) for name, job in withheld]
)
assert not booked and contents(studio / "printing") == frozen
assert re.findall("^Late: .*", diary, re.M) == [f"Late: {job}, ready {day}" for job, day in late]
assert late and withheld and any(run.parent.name == "waiting" for run in runs), "the test proves little"
