#!/bin/sh
# Runs the built program, $PROGRAM, on the examples. It starts in an empty folder.
set -eu
station="$(dirname "$0")/../examples/station.json"

# A seed repeats its report, however the runs are shared among the cores.
"$PROGRAM" "$station" --months 2 --runs 2 > first
"$PROGRAM" "$station" --months 2 --runs 2 > again
cmp first again

# Another seed gives other figures.
"$PROGRAM" "$station" --months 2 --runs 2 --seed 2 > other
test "$(grep '^none  *none' first)" != "$(grep '^none  *none' other)"

# Signs that riders pass before the full aisles do best.
grep -qE '^First: signs "(entrance|per-aisle)"' first

# The backlog's 300 bikes are overdue from day 15, and go 40 or 3 a day, as README.md says.
"$PROGRAM" "$(dirname "$0")/../examples/backlog.json" --runs 2 > backlog
grep -qF 'from a backlog of 300 abandoned bikes' backlog
grep -qE '^none +contractor .* 22$' backlog
grep -qE '^none +handcart .* 114$' backlog
grep -qE '^none +none .* >168$' backlog

# Wheeling tagged bikes to the back saves the trains that README.md says.
"$PROGRAM" "$(dirname "$0")/../examples/wheeled.json" > wheeled
grep -qE '^entrance +wheeled +146\.9 ' wheeled
grep -qE '^entrance +monthly +163\.0 ' wheeled

code=0
"$PROGRAM" missing 2> err || code=$?
test "$code" = 2
grep -q 'no such file or folder' err

# A report that couldn't be written isn't passed off as a success.
if [ -c /dev/full ]; then
  code=0
  "$PROGRAM" "$station" --months 1 --runs 1 > /dev/full 2> err || code=$?
  test "$code" = 3
  grep -q '^garage: output was lost' err
fi
