#!/bin/sh
# Runs the built program, $PROGRAM, on a large fleet and on a long race. It starts in an empty folder.
set -eu

# Expects the table in the file out to have this many rows, each with the same signal at every
# station but the last, which is the faulty one.
expect_rows_in_step() {
  awk -v rows="$1" '
    NR > 1 { for (i = 3; i < NF; i++) if ($i == "-" || $i != $3) { print "out of step: " $0; bad = 1 } }
    END { if (NR - 1 != rows) { print "expected " rows " rows, but got " NR - 1; bad = 1 }; exit bad }
  ' out
}

# 200 boats, whose officials ask over several seconds.
awk 'BEGIN {
  printf "stations"; for (i = 1; i <= 200; i++) printf " B%d", i; print ""
  print "at 0s B200 babbles"
  for (i = 1; i < 200; i++) print "at " i * 20 "ms B" i " requests start"
}' > fleet
"$PROGRAM" fleet > out
expect_rows_in_step 1

# A start every five minutes, for a day.
awk 'BEGIN {
  print "stations A B C D"; print "delay 999ms"; print "at 0s D babbles"
  for (i = 0; i < 288; i++) {
    print "at " i * 300 "s A requests start"
    print "at " i * 300 + 4 "s B requests start"
    print "at " i * 300 + 5 "s C requests start"
  }
}' > day
"$PROGRAM" day > out
expect_rows_in_step 288

# The same day, where each countdown uses up the next race's requests, so every other one is run.
echo "countdown 6m 4m 1m" >> day
"$PROGRAM" day > out
expect_rows_in_step $((144 * 4))

# Once D has been cut off, it leaves out the rest of that day's signals.
printf 'at 12h D vanishes\nat 12h1s D babbles\n' >> day
"$PROGRAM" day > out
expect_rows_in_step $((144 * 4))
awk 'NR > 1 && $NF != ($1 > 43200 ? "-" : $3) { print "wrong at D: " $0; bad = 1 } END { exit bad }' out

code=0
printf 'stations A B C \377\n' | "$PROGRAM" 2> err || code=$?
test "$code" = 1
grep -qF "isn't UTF-8" err

# Output that can't be written exits with 3.
if [ -w /dev/full ]; then
  code=0
  "$PROGRAM" day > /dev/full 2> err || code=$?
  test "$code" = 3
  grep -qF "the output is incomplete" err
fi
