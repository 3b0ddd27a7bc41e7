# pressruns

A drop folder watcher for a letterpress studio, on Linux. It lays out jobs that share paper and inks
on common sheets, decides whether each run should wait for more, and replans as clients revise their
orders. Dragging a run into `printing/` freezes it.

## Try it

    stet build -o pressruns

    mkdir -p studio/printing studio/orders/ann-cards
    echo "some artwork" > studio/orders/ann-cards/front.pdf
    cat > studio/orders/ann-cards/note.txt <<END
    size: 3.5 x 2 in
    paper: Cotton 300
    inks: black, warm red
    quantity: 500
    due: $(date +%F)
    END

    ./pressruns studio --once
    cat studio/STATUS.txt
    mv studio/proposed/* studio/printing/

Without `--once` it keeps watching, and logs each change and each new warning. It's safe to stop at
any moment. `--help` lists the press's settings: the sheet's size, its margin, the gap between
pieces, sheets a day, and days for finishing.

## The studio's folder

| | |
|-|-|
| `orders/` | A folder for each job, with `note.txt` and its artwork. Sizes are in mm, cm or in. A note's other lines go on the ticket. |
| `waiting/` | Runs that are held for more jobs. The printer may still take one early. |
| `proposed/` | Runs to print now. Each has `ticket.txt`, `sheet.svg` and its own copy of the artwork. |
| `printing/` | Drag a run here to freeze it. |
| `done/` | Optional. Move a run here when it's printed, or delete it. |
| `STATUS.txt` | Every run, and why it's proposed or waiting. |
| `WARNINGS.txt` | Only there while something needs a look, such as an edit to a frozen job. |
| `.pressruns/` | Has the record of frozen jobs, so back it up with the rest. |

You make `orders/`, `printing/` and `done/`, since the watcher can only read them. Runs in `waiting/`
and `proposed/` are deleted when the plan changes, so don't save work in them. `sheet.svg` shows
where each piece goes, at true size. The artwork itself isn't placed on it.

A run is proposed when its last day to start has come, when its sheet is full, or when a run that's
proposed or printing needs all of its inks anyway, which saves a wash. NOTES.md has the finer rules.

## What's proved

- Pieces in a layout never overlap. They keep the gap between them, and stay inside the margins.
- The jobs in a run have the same paper and inks, and each gets its size and at least its quantity.
- A plan has each order that it's given exactly once: in one run, or set aside because no layout was
  found for it. That a layout is found for a piece that fits is only tested.
- A run is only told to wait if each of its jobs would still be on time, by the press's settings,
  with a start tomorrow. Two runs only merge into one that takes no more days than either.
- While the record of frozen jobs is in memory, a job in it keeps its run and its order. An order
  whose name is in it is never judged open to planning, and is judged to need a warning unless it's
  exactly what was frozen.

## What's checked as it runs

The runtime denies the program any write in `orders/`, `printing/` and `done/` (package.stet). Artwork
is checked against its planned digest as it's copied into a run.

## What's only tested

Everything that joins those rules to the disk: reading notes and artwork, tickets and drawings,
noticing drags and new days, saving the record, showing warnings, and keeping `waiting/` and
`proposed/` in step with the plan. So is the choice of which jobs share.

src/main.tests drags a run, and revises artwork, before each file operation of a pass, and tries
kills, power cuts and a failing disk. The scripts in test/ run the built watcher on a real disk, one
of them with 1,000 orders that change while runs are taken.
