#!/bin/sh
# Runs the built program, $PROGRAM, on the example station. It starts in an empty folder.
set -eu
station="$(dirname "$0")/../examples/station.json"

# A seed repeats its report, however the runs are shared among the cores.
"$PROGRAM" "$station" --months 2 --runs 2 > first
"$PROGRAM" "$station" --months 2 --runs 2 > again
cmp first again

# Another seed gives other figures.
"$PROGRAM" "$station" --months 2 --runs 2 --seed 2 > other
test "$(grep '^none  *none' first)" != "$(grep '^none  *none' other)"

# Signs that riders pass before the full aisles do best.
grep -qE '^First: signs "(entrance|per-aisle)"' first

code=0
"$PROGRAM" missing 2> err || code=$?
test "$code" = 2
grep -q 'no such file or folder' err

# A report that couldn't be written isn't passed off as a success.
if [ -c /dev/full ]; then
  code=0
  "$PROGRAM" "$station" --months 1 --runs 1 > /dev/full 2> err || code=$?
  test "$code" = 3
  grep -q '^garage: output was lost' err
fi
