#!/bin/sh
# Riders who are all equally early cost about as much time as those who are spread out.
set -eu
. "$(dirname "$0")/timing.sh"

racks='"length_meters": 200, "lower": 2000, "upper": 2000, "wide": 160'

# Takes the two ends of early_seconds.
write_study() {
  cat > study.json <<END
{
  "garage": {
    "aisles": [
      { "name": "1", "at_meters": 30, $racks },
      { "name": "2", "at_meters": 60, $racks },
      { "name": "3", "at_meters": 90, $racks }
    ]
  },
  "trains": [{ "leaves": "07:00" }, { "leaves": "07:30" }, { "leaves": "08:00" }, { "leaves": "08:30" }],
  "riders": {
    "commuters_per_weekday": 9000, "usual_aisle_percent": 80, "early_seconds": { "min": $1, "max": $2 }
  }
}
END
}

write_study 180 720
spread=$(cost)
write_study 300 300
expect_about_as_quick "300 to 300" "$spread"
