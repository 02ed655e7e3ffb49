#!/bin/sh
# Runs the built program on a garage as big as Utrecht's, and on the largest numbers that it accepts.
set -eu

aisles=$(seq 1 50 | while read -r n; do
  printf '{"name":"%s","at_meters":%s,"length_meters":30,"lower":120,"upper":120,"wide":10}\n' "$n" $((n * 3))
done | paste -sd, -)
cat > city.json <<END
{
  "garage": { "aisles": [$aisles] },
  "trains": [{ "leaves": "07:00" }, { "leaves": "07:30" }, { "leaves": "08:00" }, { "leaves": "08:30" }],
  "riders": {
    "commuters_per_weekday": 9000, "weekend_parkers_per_week": 2000, "cargo_bikes_per_weekday": 300,
    "usual_aisle_percent": 80
  },
  "signs": { "entrance": { "positions": [{ "at_meters": 0 }] } },
  "rounds": { "weekly": { "every_days": 7, "tag_after_days": 7, "notice_days": 7 } }
}
END
"$PROGRAM" city.json --signs entrance --rounds weekly --months 1 --runs 1 > out
grep -qF '12,500 spaces, and 194,000 visits a month.' out  # 20 * 9,300 + 4 * 2,000

most=1000000
longest="{ \"min\": $most, \"max\": $most }"
cat > extreme.json <<END
{
  "garage": {
    "stairs_at_meters": $most, "platform_seconds": $most, "street_seconds": $most,
    "aisles": [{ "name": "A", "at_meters": $most, "length_meters": $most, "lower": $most, "upper": $most, "wide": $most }]
  },
  "trains": [{ "leaves": "00:00", "weight": $most }],
  "riders": {
    "commuters_per_weekday": 1, "long_trip_percent": 100,
    "long_trip_days": $longest, "early_seconds": $longest, "patience_seconds": $longest
  },
  "rounds": { "slow": { "every_days": $most, "tag_after_days": $most, "notice_days": $most } }
}
END
"$PROGRAM" extreme.json --months 1 --runs 1 > out

# The corridor takes 800,000 seconds, and the way to the platform loses every train.
grep -qE '^none +slow +20\.0 +20\.0 +13333:' out

# The second round tags the first bike on day 1,000,000, and it's due to go on day 2,000,000.
tail -n 1 out | grep -q '^Rounds "slow" removed no bike\. .* in month 71429, '

# Every space begins with an abandoned bike, and staff take a million of them a day.
cat > clogged.json <<END
{
  "garage": {
    "aisles": [{
      "name": "A", "at_meters": 0, "length_meters": $most, "lower": $most, "upper": $most, "wide": $most,
      "abandoned": { "lower": $most, "upper": $most, "wide": $most, "days": $most }
    }]
  },
  "trains": [{ "leaves": "00:00" }],
  "riders": {},
  "rounds": {
    "army": { "every_days": $most, "tag_after_days": $most, "notice_days": 26, "removals_per_day": $most }
  }
}
END
"$PROGRAM" clogged.json --months 1 --runs 1 > out
grep -qF 'from a backlog of 3,000,000 abandoned bikes' out
grep -qE '^none +army .* 3000000\.0 +2000000\.0 +0\.0 +1000000\.0 +>28$' out

# One full aisle is wheeled into another, apart from the last bike, which finds no place.
racks="\"lower\": $most, \"upper\": $most"
cat > wheeled.json <<END
{
  "garage": {
    "aisles": [
      {
        "name": "A", "at_meters": 0, "length_meters": $most, $racks, "wide": $most,
        "abandoned": { $racks, "wide": $most, "days": $most }
      },
      { "name": "Z", "at_meters": $most, "length_meters": $most, $racks, "wide": $((most - 1)) }
    ]
  },
  "trains": [{ "leaves": "00:00" }],
  "riders": {},
  "rounds": {
    "back": { "every_days": 14, "tag_after_days": $most, "notice_days": $most, "move_to": "Z" }
  }
}
END
"$PROGRAM" wheeled.json --rounds back --months 1 --runs 1 > out
grep -qE '^ +1 .* 3000000\.0 +2999999\.0 +0\.0 +0\.0 +3000000\.0$' out
