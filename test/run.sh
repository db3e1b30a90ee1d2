#!/bin/sh
# Runs the built program, $PROGRAM, at the ends of its ranges. It starts in an empty folder.
set -eu

expect_text() {
  grep -qF -- "$2" "$1" || { echo "expected '$2' in $1, but got: $(head -c 500 "$1")"; exit 1; }
}

# The most liquid, on the finest grid.
"$PROGRAM" largest --size 500 --thickness 10000 --evaporation 10000 --detail 7 > out
expect_text out 'Popped after 1.00 s (step 50)'
expect_text largest/chart.svg 'breaks below 10 nm'

# The same bubble, watched at the very edge of clear sight.
"$PROGRAM" watched --size 500 --thickness 10000 --evaporation 10000 --detail 7 \
  --seat 20,-360 --watch 90,360 > out
expect_text out 'Popped after 1.00 s (step 50)'
expect_text watched/frame-0000.svg 'watched spot: 10000 nm'

# The least liquid, draining fastest.
"$PROGRAM" smallest --size 1 --thickness 2 --breaking 1 --syrupiness 0.01 --evaporation 0 > out
expect_text out 'at the very top'

# A second run is refused while the first, which is paused here, is still using the folder.
"$PROGRAM" shared --detail 4 --interval 2s > out &
first=$!
while [ ! -e shared/frame-0001.svg ] && kill -0 $first; do sleep 0.01; done
kill -STOP $first
status=0
"$PROGRAM" shared --detail 0 --thickness 1 > second 2>&1 || status=$?
kill -CONT $first
wait $first
grep -l 'Pop! At' shared/frame-* > pops
[ "$(cat pops)" = shared/frame-0012.svg ] || { echo "frames of a pop: $(cat pops)"; exit 1; }
[ $status = 1 ] || { echo "the second run exited with $status"; exit 1; }
expect_text second 'another run is saving its pictures'

"$PROGRAM" --help > out
expect_text out usage
