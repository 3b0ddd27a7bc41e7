#!/bin/sh
# Tests the built program, $PROGRAM, on a real disk. It runs in an empty folder.
set -eu

# order NAME INKS QUANTITY DUE
order() {
  mkdir -p "studio/orders/$1"
  echo "artwork for $1" > "studio/orders/$1/art.pdf"
  printf 'size: 85 x 55 mm\npaper: Cotton\ninks: %s\nquantity: %s\ndue: %s\n' "$2" "$3" "$4" \
    > "studio/orders/$1/note.txt"
}

mkdir -p studio/orders studio/printing
order ann black 500 "$(date +%F)"
order bo black 250 2999-01-01
order cy black many 2999-01-01
"$PROGRAM" studio --once
grep -q '34 sheets of ann, bo' studio/STATUS.txt
grep -q '"cy" can.t be planned' studio/WARNINGS.txt
