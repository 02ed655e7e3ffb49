# Reviews

## 2027-01-08, at 3cf9a07
One bug, of speed. No wrong figure and no panic.

### What was tried
- 2,000 random small studies, against a separate model that took only its riders from the program.
  They had ties, trains at noon and midnight, stale signs, backlogs, limits and `move_to`. Every row
  of the ranking and of the months matched, as did the free spaces, the verdict's counts and which
  rounds got a warning. So do README.md's three tables.
- About 80 odd files and options: times, numbers at and past their limits, repeated and misspelled
  fields, odd names, other encodings, a file cut short, doubled or nested, a link, and a report piped
  back in. Each was played, or refused with 2 and a reason.
- 100,000 months, 300,000 runs, and garages of 12,500 spaces in 1 to 200 aisles.

### Bug: a sign at each aisle makes a large garage take minutes
This writes a garage of the size of test/large.sh's, in 150 aisles, with signs like those of
examples/station.json:

    import json
    aisles = [{"name": str(n), "at_meters": n, "length_meters": 10, "lower": 40, "upper": 40, "wide": 3}
              for n in range(1, 151)]
    print(json.dumps({
      "garage": {"aisles": aisles},
      "trains": [{"leaves": t} for t in ["07:00", "07:30", "08:00", "08:30"]],
      "riders": {"commuters_per_weekday": 9000, "usual_aisle_percent": 80},
      "signs": {
        "entrance": {"positions": [{"at_meters": 0}]},
        "per-aisle": {"positions": [{"at_meters": a["at_meters"], "shows": [a["name"]]} for a in aisles]},
        "blank": {"positions": [{"at_meters": a["at_meters"], "shows": []} for a in aisles]}}}))

`tmp/main big.json --signs NAME` plays one plan, with the default months and runs. On four cores:

| Signs | Time |
|-|-|
| `none` | 15 s |
| `entrance` | 13 s |
| `per-aisle` | 2 min 26 s |
| `blank` | 3 min 22 s |

The right answer is each report in seconds, as with `entrance`. The riders and racks are the same,
a rider reads just one aisle on each sign, and `blank` gives the very figures of `none`. Comparing
such signs is what the program is for, and a ranking pays that time again for each choice of rounds.
The same spaces in 50 aisles take 24 s with `per-aisle`, and 7 s with `entrance`.

### For the owner to decide
These follow README.md or NOTES.md, but could mislead a manager.
1. **A run that's too short isn't always called so.** Give examples/station.json no signs, and rounds
   of `every_days` 91, `tag_after_days` 91 and `notice_days` 28. Only bikes left on the first morning
   go within 6 months, so the rounds look useless, at 1054.8 missed trains against 1058.0, and get no
   warning. With `--months 12` it's 1369.7 against 2013.8. With a single train at 13:00 they remove
   nothing, and the line doesn't ask for more months, though `--months 8` removes 19.9 a month.
   README.md says that the line does.
2. **Taking bikes that are in use can only help a plan.** In the same garage, daily rounds with
   `tag_after_days` 0 and `notice_days` 0 are named `First`. They take some 16,000 owners' bikes a
   month, and those riders keep coming. Only *owner came back* shows it.
3. **An owner finds a moved bike at no cost.** So rounds that wheel bikes to an aisle 5 km away can
   be named `First`, ahead of the same rounds with `"move_to": "G"`.
4. **The street never fills.** Give examples/backlog.json an entrance sign and `street_seconds` 30.
   That sign with no rounds, where 2,704 riders a month park outside, ranks above the contractor with
   no sign, where 98 do. README.md warns of this.

Also tried, and harmless: a backlog with `days` 0 beside a midnight train, and a warning whose month
is beyond what `--months` allows.

## 2027-01-08, a second review, at 3814cc2
Another bug of speed, and a sentence of README.md that `move_to` made false. No wrong figure and no
panic. The code is the same as above, so that review's bug is still open.

### What was tried
- The draws of riders, which the first review took on trust. Nine studies whose means can be worked
  out by hand, over 400 runs or more, covered the trains' weights, the five percentages, the ranges
  and the times of return. All agreed.
- 600 random studies, each said in ways that should agree: a sign split by aisle, doubled or never
  passed, a limit never reached, a plan alone or among others, its ranking against its months, and
  2 months against 3. All agreed. So did one core against four, and a file against a pipe.
- Extreme seeds, 1,000 trains, a million commuters a day (71 s and 474 MB for one month of one run),
  long aisles, riders who never lose patience, and riders who all come at once.

### Bug 1: riders who are all equally early make a large garage take minutes
This writes a garage of three long aisles, with the riders of the first review's bug. Its two
arguments are the ends of `early_seconds`:

    import json, sys
    aisles = [{"name": str(n), "at_meters": 30 * n, "length_meters": 200, "lower": 2000, "upper": 2000, "wide": 160}
              for n in (1, 2, 3)]
    print(json.dumps({
      "garage": {"aisles": aisles},
      "trains": [{"leaves": t} for t in ["07:00", "07:30", "08:00", "08:30"]],
      "riders": {"commuters_per_weekday": 9000, "usual_aisle_percent": 80,
                 "early_seconds": {"min": int(sys.argv[1]), "max": int(sys.argv[2])}}}))

`tmp/main halls.json` plays its one plan, with no signs or rounds. On four cores:

| `early_seconds` | Time |
|-|-|
| 180 to 720 | 10 s |
| 300 to 360 | 13 s |
| 300 to 300 | 2 min 1 s |

The right answer is each report in seconds. "Everyone comes five minutes early" is a natural guess
for a manager with no counts, and all three have the same number of visits, the same search times and
nearly as many riders who gave up. A ranking pays that time again for each plan. With 300 to 300,
ten aisles of 1,250 spaces take 42 s, and examples/station.json takes 24 s in place of 5 s.

### Bug 2: README.md says that rounds which removed no bike tie with `none`
Give examples/station.json no signs, and rounds of `every_days` 28, `tag_after_days` 21, `notice_days`
365 and `"move_to": "G"`. The report says that they "removed no bike", and names them `First`, with
649.5 missed trains against 1058.0 for `none`. README.md says "Such rounds tie with `none`". The
figures are right, since moving bikes frees spaces, so it's the sentence that's wrong.

### For the owner to decide
These break no rule of README.md or NOTES.md, but could mislead a manager. They're numbered on from
the list above.

5. **The order of the aisles in the file can decide the ranking.** Give examples/station.json no
   signs, and each aisle `"abandoned": {"lower": 40, "days": 100}`. Compare its monthly rounds at 2
   removals a day with a copy at 40 a day and `notice_days` 70. The first wins, by 1316.4 missed
   trains to 1336.6. List the same aisles from H to A, and it loses, by 1924.9 to 1369.9. Staff take
   bikes of equal age in the file's order, which README.md says only among the proofs.
6. **Signs refresh in step with a regular timetable.** In examples/station.json with no rounds,
   entrance signs with `refresh_seconds` of 600, 900 and 1800 have the very same row, with 302.5 missed
   trains. Move every train 5 minutes earlier, and 1800 gives 272.5 while 1799 gives 296.0. Refreshes
   are counted from the first midnight in every run, so more runs don't even it out. Neither
   README.md nor NOTES.md says when they fall.
7. **A tiny aisle is the usual one for as many riders as a large one.** Add an aisle of 4 lower spaces,
   5 meters long and at 200 meters, to examples/station.json. With monthly rounds, missed trains rise
   from 158.4 to 192.9 with the `entrance` sign, and from 158.8 to 220.3 with `per-aisle`. Neither
   README.md nor NOTES.md says how a usual aisle is picked.
8. **A full garage can show a short search time.** A rider who gives up at an entrance sign counts
   as a search of 0:00. Give examples/backlog.json that sign and 1,100 commuters. With no rounds, over
   14,000 riders a month park in the street, and the median is 0:29, the same as with the contractor.
   It's 3:05 with no sign, where as many give up.

## Since those reviews
Their three bugs are mended. Of the points for the owner, 5 and 7 are settled by new rules in
README.md, which also gives the limit in 1. The owner chose to leave 2, 3, 4, 6 and 8 as they are.
The figures above are from before those rules.
