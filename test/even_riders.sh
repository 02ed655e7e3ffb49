#!/bin/sh
# Riders who come in a few large waves cost about as much time as those who are spread out.
set -eu
. "$(dirname "$0")/timing.sh"

racks='"length_meters": 200, "lower": 2000, "upper": 2000, "wide": 160'

# Takes the percentage of riders who have a usual aisle, the ends of early_seconds, and the trains.
write_study() {
  cat > study.json <<END
{
  "garage": {
    "aisles": [
      { "name": "1", "at_meters": 30, $racks },
      { "name": "2", "at_meters": 60, $racks },
      { "name": "3", "at_meters": 90, $racks }
    ]
  },
  "trains": [$(printf '{"leaves":"%s"}\n' $4 | paste -sd, -)],
  "riders": {
    "commuters_per_weekday": 9000, "cargo_bikes_per_weekday": 300, "usual_aisle_percent": $1,
    "early_seconds": { "min": $2, "max": $3 }
  }
}
END
}

# The afternoon's riders meet the morning's, who are collecting their bikes.
for trains in "07:00 07:30 08:00 08:30" "08:00" "07:00 16:00 16:01 16:02"; do
  for usual in 80 10; do
    write_study "$usual" 180 720 "$trains"
    spread=$(cost)
    for latest in 300 302; do
      write_study "$usual" 300 "$latest" "$trains"
      expect_about_as_quick "300 to $latest, $usual% usual, trains at $trains" "$spread"
    done
  done
done
