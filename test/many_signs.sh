#!/bin/sh
# A sign at each of 150 aisles costs about as much time as one at the entrance, whatever the signs
# show and whichever way the riders walk.
set -eu
. "$(dirname "$0")/timing.sh"

# Repeats the text for each aisle, with its number for each N.
each_aisle() { seq 1 150 | sed "s/.*/$(echo "$1" | sed 's/N/\&/g')/" | paste -sd, -; }

# Each sign shows its own aisle and all those beyond it.
onward=$(for n in $(seq 1 150); do
  printf '{"at_meters":%s,"shows":[%s]}\n' "$n" "$(seq -f '"%g"' "$n" 150 | paste -sd, -)"
done | paste -sd, -)

# Takes where the stairs are, and the percentage of riders who have a usual aisle.
write_study() {
  cat > study.json <<END
{
  "garage": {
    "stairs_at_meters": $1,
    "aisles": [$(each_aisle '{"name":"N","at_meters":N,"length_meters":10,"lower":40,"upper":40,"wide":3}')]
  },
  "trains": [{ "leaves": "07:00" }, { "leaves": "07:30" }, { "leaves": "08:00" }, { "leaves": "08:30" }],
  "riders": { "commuters_per_weekday": 9000, "usual_aisle_percent": $2 },
  "signs": {
    "entrance": { "positions": [{ "at_meters": 0 }] },
    "per-aisle": { "positions": [$(each_aisle '{"at_meters":N,"shows":["N"]}')] },
    "brisk": { "positions": [$(each_aisle '{"at_meters":N,"shows":["N"]}')], "refresh_seconds": 10 },
    "blank": { "positions": [$(each_aisle '{"at_meters":N,"shows":[]}')] },
    "complete": { "positions": [$(each_aisle '{"at_meters":N}')] },
    "onward": { "positions": [$onward] }
  }
}
END
}

for garage in "0 80" "0 10" "75 50"; do
  write_study $garage
  entrance=$(cost --signs entrance)
  for signs in per-aisle brisk blank complete onward; do
    expect_about_as_quick "$signs signs with $garage" "$entrance" --signs "$signs"
  done
done
