#!/bin/sh
# Runs the built program, $PROGRAM, at the ends of its ranges. It starts in an empty folder.
set -eu

expect_text() {
  grep -qF -- "$2" "$1" || { echo "expected '$2' in $1, but got: $(head -c 500 "$1")"; exit 1; }
}

# The most liquid, on the finest grid.
"$PROGRAM" largest --size 500 --thickness 10000 --evaporation 10000 --detail 7 > out
expect_text out 'Popped after 1.00 s (step 50)'
expect_text largest/chart.svg 'breaks below 10 nm'

# The same bubble, watched at the very edge of clear sight.
"$PROGRAM" watched --size 500 --thickness 10000 --evaporation 10000 --detail 7 \
  --seat 20,-360 --watch 90,360 > out
expect_text out 'Popped after 1.00 s (step 50)'
expect_text watched/frame-0000.svg 'watched spot: 10000 nm'

# The least liquid, draining fastest.
"$PROGRAM" smallest --size 1 --thickness 2 --breaking 1 --syrupiness 0.01 --evaporation 0 > out
expect_text out 'at the very top'

# Starts a run of 13 frames in that folder, and pauses it once it has saved two.
pause_first_run() {
  "$PROGRAM" "$1" --detail 4 --interval 2s > out 2>&1 &
  first=$!
  while [ ! -e "$1/frame-0001.svg" ] && kill -0 $first; do sleep 0.01; done
  trap 'kill -CONT $first 2> /dev/null || true' EXIT  # So a failure doesn't leave it paused.
  kill -STOP $first
}

# A second run is refused while the first is still using the folder.
pause_first_run shared
status=0
"$PROGRAM" shared --detail 0 --thickness 1 > second 2>&1 || status=$?
kill -CONT $first
wait $first
grep -l 'Pop! At' shared/frame-* > pops
[ "$(cat pops)" = shared/frame-0012.svg ] || { echo "frames of a pop: $(cat pops)"; exit 1; }
[ $status = 1 ] || { echo "the second run exited with $status"; exit 1; }
expect_text second 'another run is saving its pictures'

# If its folder is renamed, the first run finishes there, and a second has the old path to itself.
"$PROGRAM" alone --detail 0 --thickness 1 > second
pause_first_run moved
mv moved renamed
"$PROGRAM" moved --detail 0 --thickness 1 > second
kill -CONT $first
wait $first || { echo "the first run failed: $(cat out)"; exit 1; }
diff -rq alone moved
diff -rq shared renamed

# If it's removed, the first run fails and names it.
pause_first_run cleared
rm -rf cleared
"$PROGRAM" cleared --detail 0 --thickness 1 > second
kill -CONT $first
status=0
wait $first || status=$?
diff -rq alone cleared
[ $status = 1 ] || { echo "the first run exited with $status"; exit 1; }
expect_text out cleared

# A run through a link keeps to the folder that the link led to.
mkdir target other
ln -s target link
pause_first_run link
rm link
ln -s other link
"$PROGRAM" link/. --detail 0 --thickness 1 > second
kill -CONT $first
wait $first
diff -rq alone other
diff -rq shared target

"$PROGRAM" --help > out
expect_text out usage
