# Reviews

## 2027-01-08, at 3cf9a07
One bug, of speed. No wrong figure and no panic.

### What was tried
- 2,000 random small studies, against a separate model that took only its riders from the program.
  They had ties, trains at noon and midnight, stale signs, backlogs, limits and `move_to`. Every row
  of the ranking and of the months matched, as did the free spaces, the verdict's counts and which
  rounds got a warning. So do README.md's three tables.
- About 80 odd files and options: times, numbers at and past their limits, repeated and misspelled
  fields, odd names, other encodings, a file cut short, doubled or nested, a link, and a report piped
  back in. Each was played, or refused with 2 and a reason.
- 100,000 months, 300,000 runs, and garages of 12,500 spaces in 1 to 200 aisles.

### Bug: a sign at each aisle makes a large garage take minutes
This writes a garage of the size of test/large.sh's, in 150 aisles, with signs like those of
examples/station.json:

    import json
    aisles = [{"name": str(n), "at_meters": n, "length_meters": 10, "lower": 40, "upper": 40, "wide": 3}
              for n in range(1, 151)]
    print(json.dumps({
      "garage": {"aisles": aisles},
      "trains": [{"leaves": t} for t in ["07:00", "07:30", "08:00", "08:30"]],
      "riders": {"commuters_per_weekday": 9000, "usual_aisle_percent": 80},
      "signs": {
        "entrance": {"positions": [{"at_meters": 0}]},
        "per-aisle": {"positions": [{"at_meters": a["at_meters"], "shows": [a["name"]]} for a in aisles]},
        "blank": {"positions": [{"at_meters": a["at_meters"], "shows": []} for a in aisles]}}}))

`tmp/main big.json --signs NAME` plays one plan, with the default months and runs. On four cores:

| Signs | Time |
|-|-|
| `none` | 15 s |
| `entrance` | 13 s |
| `per-aisle` | 2 min 26 s |
| `blank` | 3 min 22 s |

The right answer is each report in seconds, as with `entrance`. The riders and racks are the same,
a rider reads just one aisle on each sign, and `blank` gives the very figures of `none`. Comparing
such signs is what the program is for, and a ranking pays that time again for each choice of rounds.
The same spaces in 50 aisles take 24 s with `per-aisle`, and 7 s with `entrance`.

### For the owner to decide
These follow README.md or NOTES.md, but could mislead a manager.
1. **A run that's too short isn't always called so.** Give examples/station.json no signs, and rounds
   of `every_days` 91, `tag_after_days` 91 and `notice_days` 28. Only bikes left on the first morning
   go within 6 months, so the rounds look useless, at 1054.8 missed trains against 1058.0, and get no
   warning. With `--months 12` it's 1369.7 against 2013.8. With a single train at 13:00 they remove
   nothing, and the line doesn't ask for more months, though `--months 8` removes 19.9 a month.
   README.md says that the line does.
2. **Taking bikes that are in use can only help a plan.** In the same garage, daily rounds with
   `tag_after_days` 0 and `notice_days` 0 are named `First`. They take some 16,000 owners' bikes a
   month, and those riders keep coming. Only *owner came back* shows it.
3. **An owner finds a moved bike at no cost.** So rounds that wheel bikes to an aisle 5 km away can
   be named `First`, ahead of the same rounds with `"move_to": "G"`.
4. **The street never fills.** Give examples/backlog.json an entrance sign and `street_seconds` 30.
   That sign with no rounds, where 2,704 riders a month park outside, ranks above the contractor with
   no sign, where 98 do. README.md warns of this.

Also tried, and harmless: a backlog with `days` 0 beside a midnight train, and a warning whose month
is beyond what `--months` allows.
