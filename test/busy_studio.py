#!/usr/bin/env python3
"""Runs the built program, $PROGRAM, on a thousand orders, while clients revise them and the printer
takes runs. Then checks the rules from the files alone, with none of the program's code."""
import collections
import datetime
import itertools
import os
import random
import re
import subprocess
import time
from decimal import Decimal
from pathlib import Path
from xml.etree import ElementTree

SIZES = [(85, 55), (55, 85), (148, 105), (127, 178), (210, 297), (40, 40), (10, 10)]
ORDER_COUNT = 1000
COMMAND = [os.environ["PROGRAM"], "studio"]
studio = Path("studio")
rng = random.Random(1)


def write_order(number):
    folder = studio / "orders" / f"job{number}"
    folder.mkdir(parents=True, exist_ok=True)
    (folder / "art.pdf").write_text(f"artwork {number} {rng.random()}")
    width, height = SIZES[number % len(SIZES)]
    due = datetime.date.today() + datetime.timedelta(rng.randrange(60))
    (folder / "note.txt").write_text(
        f"size: {width} x {height} mm\npaper: {rng.choice(['cotton', 'kraft'])}\n"
        f"inks: {rng.choice(['black', 'red', 'black, red'])}\n"
        f"quantity: {50 + number}\ndue: {due}\n"
    )


def contents(run):
    return {path: path.read_bytes() for path in run.rglob("*") if path.is_file()}


def check_sheet(run):
    """Returns the run's jobs, after checking its drawing against their orders."""
    sheets = int(re.search(r"Sheets +([\d,]+)", (run / "ticket.txt").read_text())[1].replace(",", ""))
    shapes = list(ElementTree.parse(run / "sheet.svg").getroot())[1:]
    boxes, counts = [], collections.Counter()
    for outline, label in zip(shapes[::2], shapes[1::2]):
        x, y, width, height = (Decimal(outline.get(key)) for key in ["x", "y", "width", "height"])
        number = int(label.text.split("job")[1])
        assert sorted([width, height]) == sorted(SIZES[number % len(SIZES)]), run
        assert 10 <= x and x + width <= 440 and 10 <= y and y + height <= 310, run
        boxes.append((x, y, x + width, y + height))
        counts[number] += 1
    for a, b in itertools.combinations(boxes, 2):
        assert max(a[0] - b[2], b[0] - a[2], a[1] - b[3], b[1] - a[3]) >= 6, run
    for number, count in counts.items():
        assert count * sheets >= 50 + number, run
        assert (run / "artwork" / f"job{number}" / "art.pdf").is_file(), run
    return list(counts)


(studio / "printing").mkdir(parents=True)
for number in range(ORDER_COUNT):
    write_order(number)
subprocess.run(COMMAND + ["--once"], check=True, stdout=subprocess.DEVNULL)

frozen = {}
watcher = subprocess.Popen(COMMAND, stdout=subprocess.DEVNULL, stderr=subprocess.DEVNULL)
try:
    for _ in range(20):
        write_order(rng.randrange(ORDER_COUNT))
        time.sleep(rng.uniform(0.3, 0.9))
        for run in list((studio / "proposed").iterdir())[:1]:
            try:
                taken = run.rename(studio / "printing" / run.name)
            except FileNotFoundError:
                continue  # The watcher withdrew it first.
            frozen[taken] = contents(taken)
finally:
    watcher.kill()
    watcher.wait()
subprocess.run(COMMAND + ["--once"], check=True, stdout=subprocess.DEVNULL)

warnings = studio / "WARNINGS.txt"
assert not warnings.exists() or "vanished" not in warnings.read_text()
assert frozen and all(contents(run) == files for run, files in frozen.items())
runs = [run for folder in ["waiting", "proposed", "printing"] for run in (studio / folder).iterdir()]
assert sorted(job for run in runs for job in check_sheet(run)) == list(range(ORDER_COUNT))
assert len(runs) < ORDER_COUNT / 2, "the jobs hardly share"
