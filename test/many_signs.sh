#!/bin/sh
# A sign at each of 150 aisles costs about as much time as one at the entrance.
set -eu
. "$(dirname "$0")/timing.sh"

# Repeats the text for each aisle, with its number for each N.
each_aisle() { seq 1 150 | sed "s/.*/$(echo "$1" | sed 's/N/\&/g')/" | paste -sd, -; }

cat > study.json <<END
{
  "garage": {
    "aisles": [$(each_aisle '{"name":"N","at_meters":N,"length_meters":10,"lower":40,"upper":40,"wide":3}')]
  },
  "trains": [{ "leaves": "07:00" }, { "leaves": "07:30" }, { "leaves": "08:00" }, { "leaves": "08:30" }],
  "riders": { "commuters_per_weekday": 9000, "usual_aisle_percent": 80 },
  "signs": {
    "entrance": { "positions": [{ "at_meters": 0 }] },
    "per-aisle": { "positions": [$(each_aisle '{"at_meters":N,"shows":["N"]}')] },
    "blank": { "positions": [$(each_aisle '{"at_meters":N,"shows":[]}')] }
  }
}
END

entrance=$(cost --signs entrance)
for signs in per-aisle blank; do
  expect_about_as_quick "$signs" "$entrance" --signs "$signs"
done
