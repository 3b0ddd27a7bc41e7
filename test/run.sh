#!/bin/sh
# Tests the built program, $PROGRAM, with a real disk, watch and signal. It runs in an empty folder.
set -eu

# wait_for TEST...: waits up to twenty seconds for the test to pass.
wait_for() {
  for _ in $(seq 200); do
    if "$@"; then return; fi
    sleep 0.1
  done
  echo "still not true: $*"
  exit 1
}

# order NAME INKS QUANTITY DUE
order() {
  mkdir -p "studio/orders/$1"
  echo "artwork for $1" > "studio/orders/$1/art.pdf"
  printf 'size: 85 x 55 mm\npaper: Cotton\ninks: %s\nquantity: %s\ndue: %s\n' "$2" "$3" "$4" \
    > "studio/orders/$1/note.txt"
}

says() { grep -qs -- "$2" "studio/$1"; }
fingerprint() { find studio/printing -mindepth 1 -printf '%p %i %s %C@\n' | sort; }

mkdir -p studio/orders studio/printing
"$PROGRAM" studio > log 2>&1 &
watcher=$!
trap 'kill $watcher 2> /dev/null || true' EXIT
wait_for test -e studio/STATUS.txt
if "$PROGRAM" studio --once; then echo "a second copy started"; exit 1; fi

# A job with time to spare waits, until an urgent one joins it.
order bo black 250 2999-01-01
wait_for says STATUS.txt 'room and time'
order ann black 500 "$(date +%F)"
wait_for says STATUS.txt '34 sheets of ann, bo'
test -z "$(ls studio/waiting)"

# An upload isn't planned until it's closed, and a named pipe doesn't hang the watcher.
exec 3> upload.pdf
order cy red 100 2999-01-01
mv upload.pdf studio/orders/cy/
order di red 100 2999-01-01
mkfifo studio/orders/di/pipe
wait_for says WARNINGS.txt 'upload.pdf is still being written'
wait_for says WARNINGS.txt "pipe isn't an ordinary file"
exec 3>&-
rm studio/orders/di/pipe
wait_for says STATUS.txt 'of cy, di'

# The studio's lists are noticed when an editor renames one into place, and a pipe is skipped.
echo "next friday" > studio/.closed.txt.new
mv studio/.closed.txt.new studio/closed.txt
wait_for says WARNINGS.txt '"next friday" of "closed.txt"'
mkfifo studio/inks.txt
wait_for says WARNINGS.txt '"inks.txt" is skipped'
rm studio/closed.txt studio/inks.txt
wait_for test ! -e studio/WARNINGS.txt

# The printer takes the run. Then a client overwrites the artwork, keeping its size and its time.
mv studio/proposed/* studio/printing/
before=$(fingerprint)
wait_for grep -q '^frozen: ' log
echo "ARTWORK FOR ANN" > revised.pdf
touch -r studio/orders/ann/art.pdf revised.pdf
cp -p revised.pdf studio/orders/ann/art.pdf
wait_for says WARNINGS.txt '"ann" was edited.*art.pdf changed'
test "$(fingerprint)" = "$before"
grep -q 'artwork for ann' studio/printing/*/artwork/ann/art.pdf

kill -TERM $watcher
status=0
wait $watcher || status=$?
trap - EXIT
test $status = 143  # This is how the shell reports SIGTERM.

# The jobs stay printed after their run is thrown away.
rm -r studio/printing/*
"$PROGRAM" studio --once
test -z "$(ls studio/proposed)"
test "$(ls studio/waiting/*/artwork | xargs)" = "cy di"

# With the watcher stopped, a run is frozen wherever it's filed, whatever bytes are in a job's name.
warned=$(cat studio/WARNINGS.txt)  # Ann's edit still has its warning.
for place in done/january/cards printing/job~ printing/monday/cards; do
  order "$(printf 'caf\351 "%s"' "$(echo $place | tr / -)")" blue 100 "$(date +%F)"
  "$PROGRAM" studio --once
  mkdir -p "studio/$(dirname $place)"
  mv studio/proposed/* studio/$place
  "$PROGRAM" studio --once
  test -z "$(ls studio/proposed)"
  test "$(cat studio/WARNINGS.txt)" = "$warned"
done

# A frozen run outlasts the run that it's dropped in, whose successor is held up meanwhile.
order eve gold 100 "$(date +%F)"
"$PROGRAM" studio --once
mv studio/done/january/cards studio/proposed/*/artwork/eve/
order eve gold 200 "$(date +%F)"
if "$PROGRAM" studio --once; then echo "nothing was held up"; exit 1; fi
says STATUS.txt '^Held up$'
mv studio/proposed/*/artwork/eve/cards studio/done/january/
"$PROGRAM" studio --once
test "$(cat studio/WARNINGS.txt)" = "$warned"

# A run that's dragged out of the studio has a warning, whatever bytes are in its job's name.
order "$(printf 'ev\351')" gold 100 "$(date +%F)"
"$PROGRAM" studio --once
mv studio/proposed/* desktop
for _ in first again; do
  "$PROGRAM" studio --once
  test "$(grep -c 'may already have been printed' studio/WARNINGS.txt)" = 2
done

# So has one that has lost a file.
rm -r studio
mkdir -p studio/orders studio/printing
order fay gold 100 "$(date +%F)"
"$PROGRAM" studio --once
mv studio/proposed/*/run.json stick.json
"$PROGRAM" studio --once
cmp stick.json studio/proposed/*/run.json
says WARNINGS.txt '"fay" may already have been printed'

# An order outlasts the run that it's dropped in, even as its only job.
cp -r studio/orders/fay spare
mv studio/orders/fay studio/proposed/*/artwork/fay/
if "$PROGRAM" studio --once; then echo "the outdated run was no failure"; exit 1; fi
says WARNINGS.txt 'artwork/fay/fay" has a note.txt'
diff -r spare studio/proposed/*/artwork/fay/fay
