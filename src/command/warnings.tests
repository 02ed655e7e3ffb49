// The lines on rounds that removed no bike, which end both reports.
import server/scenarios
import ../main { expect_report, run_on }
import ../model
import ../riders { Mix }
import ../study { Plan, Study }
import ../study_files { StudyFile, steady_riders }
import ../trial { Series }

// One rider comes each workday to an aisle of 30 spaces, and abandons their bike.
const filling_aisle = StudyFile {
  aisles: [`{ "name": "A", "at_meters": 10, "length_meters": 15, "lower": 30 }`],
  riders: Mix { ..steady_riders(1, early: 300, patience: 120), never_return_percent: 100.0 },
}

const entrance_sign = `"entrance": { "positions": [{ "at_meters": 0 }] }`
const half_yearly = `"half-yearly": { "every_days": 182, "tag_after_days": 28, "notice_days": 28 }`
const monthly = `"monthly": { "every_days": 28, "tag_after_days": 21, "notice_days": 14 }`

test "the ranking says when the run was too short for some rounds" with scenarios {
  study = StudyFile { ..filling_aisle, rounds: [half_yearly, monthly] }
  stdout = """
    30 spaces, and 20 visits a month.
    2 runs of 6 months from an empty garage, with seed 1.
    Counts are means for a month of 28 days. Times are minutes:seconds.

                        missed  in last  search  search  gave  despite   bikes    bikes      owner
    signs  rounds       trains    month  median     95%    up     room  tagged  removed  came back
    none   monthly         5.0      5.0    0:15    0:32   5.0      0.0    11.0     11.0        0.0
    none   none           15.0     20.0    0:32    0:32  15.0      0.0     0.0      0.0        0.0
    none   half-yearly    15.0     20.0    0:32    0:32  15.0      0.0     0.0      0.0        0.0

    First: signs "none" with rounds "monthly".
    Next: signs "none" with rounds "none".
    Run by run on missed trains, the first won 2, lost 0 and tied 0.

    Rounds "half-yearly" removed no bike. One abandoned on the first morning would go in month 8, so raise --months.

    """
  expect_report(study, "--months 6 --runs 2", stdout)
}

test "one plan's report says when the run was too short for its rounds" with scenarios {
  study = StudyFile { ..filling_aisle, rounds: [half_yearly, monthly] }
  stdout = """
    30 spaces, and 20 visits a month.
    2 runs of 7 months from an empty garage, with seed 1.
    Counts are means for a month of 28 days. Times are minutes:seconds.

    The months under signs "none" with rounds "half-yearly".
    The racks are counted at noon on each month's last Friday.

            bikes    of them  missed  search  search  gave  despite   bikes    bikes      owner
    month  inside  abandoned  trains  median     95%    up     room  tagged  removed  came back
        1    20.0       20.0     0.0    0:12    0:16   0.0      0.0     0.0      0.0        0.0
        2    30.0       30.0    10.0    0:20    0:32  10.0      0.0     0.0      0.0        0.0
        3    30.0       30.0    20.0    0:32    0:32  20.0      0.0     0.0      0.0        0.0
        4    30.0       30.0    20.0    0:32    0:32  20.0      0.0     0.0      0.0        0.0
        5    30.0       30.0    20.0    0:32    0:32  20.0      0.0     0.0      0.0        0.0
        6    30.0       30.0    20.0    0:32    0:32  20.0      0.0     0.0      0.0        0.0
        7    30.0       30.0    20.0    0:32    0:32  20.0      0.0    30.0      0.0        0.0

    The aisles at the last count: x is abandoned, # is in use and . is free.

                                                      free   free  free
    aisle  spaces                                    lower  upper  wide
    A      xxxxxxxxxxxxxxxxxxxxxxxxxxxxxxxxxxxxxxxx    0.0      -     -

    Rounds "half-yearly" removed no bike. One abandoned on the first morning would go in month 8, so raise --months.

    """
  expect_report(study, "--months 7 --runs 2 --rounds half-yearly", stdout)
}

test "half-yearly rounds remove their first bikes in month 8, and then get no line" with scenarios {
  study = StudyFile { ..filling_aisle, rounds: [half_yearly, monthly] }
  stdout = """
    30 spaces, and 20 visits a month.
    2 runs of 8 months from an empty garage, with seed 1.
    Counts are means for a month of 28 days. Times are minutes:seconds.

    The months under signs "none" with rounds "half-yearly".
    The racks are counted at noon on each month's last Friday.

            bikes    of them  missed  search  search  gave  despite   bikes    bikes      owner
    month  inside  abandoned  trains  median     95%    up     room  tagged  removed  came back
        1    20.0       20.0     0.0    0:12    0:16   0.0      0.0     0.0      0.0        0.0
        2    30.0       30.0    10.0    0:20    0:32  10.0      0.0     0.0      0.0        0.0
        3    30.0       30.0    20.0    0:32    0:32  20.0      0.0     0.0      0.0        0.0
        4    30.0       30.0    20.0    0:32    0:32  20.0      0.0     0.0      0.0        0.0
        5    30.0       30.0    20.0    0:32    0:32  20.0      0.0     0.0      0.0        0.0
        6    30.0       30.0    20.0    0:32    0:32  20.0      0.0     0.0      0.0        0.0
        7    30.0       30.0    20.0    0:32    0:32  20.0      0.0    30.0      0.0        0.0
        8     9.0        9.0    11.0    0:32    0:32  11.0      0.0     0.0     30.0        0.0

    The aisles at the last count: x is abandoned, # is in use and . is free.

                                                      free   free  free
    aisle  spaces                                    lower  upper  wide
    A      xxxxxxxxxxxx............................   21.0      -     -

    """
  expect_report(study, "--months 8 --runs 2 --rounds half-yearly", stdout)
}

test "rounds that removed no bike get one line each, in the file's order" with scenarios {
  study = StudyFile {
    ..filling_aisle,
    signs: [entrance_sign],
    rounds: [
      `"slow": { "every_days": 7, "tag_after_days": 14, "notice_days": 14 }`,
      `"just-in-time": { "every_days": 7, "tag_after_days": 14, "notice_days": 13 }`,
      `"at-once": { "every_days": 100, "tag_after_days": 0, "notice_days": 56 }`,
      `"late": { "every_days": 10, "tag_after_days": 21, "notice_days": 25 }`,
    ],
  }

  stdout = """
    30 spaces, and 20 visits a month.
    2 runs of 1 month from an empty garage, with seed 1.
    Counts are means for a month of 28 days. Times are minutes:seconds.

                            missed  in last  search  search  gave  despite   bikes    bikes      owner
    signs     rounds        trains    month  median     95%    up     room  tagged  removed  came back
    none      none             0.0      0.0    0:12    0:16   0.0      0.0     0.0      0.0        0.0
    none      slow             0.0      0.0    0:12    0:16   0.0      0.0     6.0      0.0        0.0
    none      just-in-time     0.0      0.0    0:12    0:16   0.0      0.0     6.0      1.0        0.0
    none      at-once          0.0      0.0    0:12    0:16   0.0      0.0     1.0      0.0        0.0
    none      late             0.0      0.0    0:12    0:16   0.0      0.0     0.0      0.0        0.0
    entrance  none             0.0      0.0    0:12    0:16   0.0      0.0     0.0      0.0        0.0
    entrance  slow             0.0      0.0    0:12    0:16   0.0      0.0     6.0      0.0        0.0
    entrance  just-in-time     0.0      0.0    0:12    0:16   0.0      0.0     6.0      1.0        0.0
    entrance  at-once          0.0      0.0    0:12    0:16   0.0      0.0     1.0      0.0        0.0
    entrance  late             0.0      0.0    0:12    0:16   0.0      0.0     0.0      0.0        0.0

    First: signs "none" with rounds "none".
    Next: signs "none" with rounds "slow".
    Run by run on missed trains, the first won 0, lost 0 and tied 2.

    Rounds "slow" removed no bike. One abandoned on the first morning would go in month 2, so raise --months.
    Rounds "at-once" removed no bike. One abandoned on the first morning would go in month 3, so raise --months.
    Rounds "late" removed no bike. One abandoned on the first morning would go in month 2, so raise --months.

    """
  expect_report(study, "--months 1 --runs 2", stdout)
}

test "rounds that had the time but found no bike to remove don't ask for more months"
    with scenarios {
  weekly = `"weekly": { "every_days": 7, "tag_after_days": 14, "notice_days": 7 }`
  riders = Mix { ..filling_aisle.riders, never_return_percent: 0.0 }
  study = StudyFile { ..filling_aisle, riders, rounds: [weekly, half_yearly] }
  stdout = """
    30 spaces, and 20 visits a month.
    2 runs of 1 month from an empty garage, with seed 1.
    Counts are means for a month of 28 days. Times are minutes:seconds.

                        missed  in last  search  search  gave  despite   bikes    bikes      owner
    signs  rounds       trains    month  median     95%    up     room  tagged  removed  came back
    none   none            0.0      0.0    0:08    0:08   0.0      0.0     0.0      0.0        0.0
    none   weekly          0.0      0.0    0:08    0:08   0.0      0.0     0.0      0.0        0.0
    none   half-yearly     0.0      0.0    0:08    0:08   0.0      0.0     0.0      0.0        0.0

    First: signs "none" with rounds "none".
    Next: signs "none" with rounds "weekly".
    Run by run on missed trains, the first won 0, lost 0 and tied 2.

    Rounds "weekly" removed no bike.
    Rounds "half-yearly" removed no bike. One abandoned on the first morning would go in month 8, so raise --months.

    """
  expect_report(study, "--months 1 --runs 2", stdout)
}

test "a report says nothing of rounds that it didn't play" with scenarios {
  study = StudyFile { ..filling_aisle, signs: [entrance_sign], rounds: [half_yearly, monthly] }
  stdout = """
    30 spaces, and 20 visits a month.
    2 runs of 2 months from an empty garage, with seed 1.
    Counts are means for a month of 28 days. Times are minutes:seconds.

    The months under signs "entrance" with rounds "none".
    The racks are counted at noon on each month's last Friday.

            bikes    of them  missed  search  search  gave  despite   bikes    bikes      owner
    month  inside  abandoned  trains  median     95%    up     room  tagged  removed  came back
        1    20.0       20.0     0.0    0:12    0:16   0.0      0.0     0.0      0.0        0.0
        2    30.0       30.0    10.0    0:00    0:20  10.0      0.0     0.0      0.0        0.0

    The aisles at the last count: x is abandoned, # is in use and . is free.

                                                      free   free  free
    aisle  spaces                                    lower  upper  wide
    A      xxxxxxxxxxxxxxxxxxxxxxxxxxxxxxxxxxxxxxxx    0.0      -     -

    """
  expect_report(study, "--months 2 --runs 2 --signs entrance", stdout)
}

test "rounds that removed no bike are named as they are in the verdict" with scenarios {
  sly = `"\u001b[2J\n\"é": { "every_days": 182, "tag_after_days": 28, "notice_days": 28 }`
  printed =
    run_on(StudyFile { ..filling_aisle, rounds: [sly] }.json(), "--months 1 --runs 1").stdout
  name = "\"\u{fffd}[2J\u{fffd}\"é\""
  expect printed.contains("\nNext: signs \"none\" with rounds {name}.\n")
  expect printed.contains("\nRounds {name} removed no bike. ")
}

test "with no abandoned bikes there's no backlog, whatever their days" with scenarios {
  aged = `{ "name": "A", "at_meters": 10, "length_meters": 15, "lower": 30, "abandoned": { "days": 500 } }`
  plain = StudyFile { ..filling_aisle, rounds: [half_yearly] }
  for options in ["--months 1", "--months 1 --rounds half-yearly"] {
    expect run_on(StudyFile { ..plain, aisles: [aged] }.json(), options)
      == run_on(plain.json(), options)
  }
}

test "with a backlog, rounds that removed no bike say when its first would go" with scenarios {
  study = StudyFile {
    aisles: [
      `{ "name": "A", "at_meters": 10, "length_meters": 10, "lower": 5, "wide": 1, "abandoned": { "wide": 1, "days": 10 } }`,
      `{ "name": "B", "at_meters": 20, "length_meters": 10, "lower": 5, "abandoned": { "days": 500 } }`,
    ],
    riders: steady_riders(1, early: 120, patience: 200),
    rounds: [
      `"slow": { "every_days": 28, "tag_after_days": 38, "notice_days": 28 }`,
      `"slower": { "every_days": 28, "tag_after_days": 39, "notice_days": 28 }`,
    ],
  }

  stdout = """
    11 spaces, and 20 visits a month.
    2 runs of 2 months from a backlog of 1 abandoned bike, with seed 1.
    Counts are means for a month of 28 days. Times are minutes:seconds.

                   missed  in last  search  search  gave  despite   bikes    bikes      owner  cleared
    signs  rounds  trains    month  median     95%    up     room  tagged  removed  came back   on day
    none   none       0.0      0.0    0:10    0:10   0.0      0.0     0.0      0.0        0.0      >56
    none   slow       0.0      0.0    0:10    0:10   0.0      0.0     0.5      0.0        0.0      >56
    none   slower     0.0      0.0    0:10    0:10   0.0      0.0     0.0      0.0        0.0      >56

    First: signs "none" with rounds "none".
    Next: signs "none" with rounds "slow".
    Run by run on missed trains, the first won 0, lost 0 and tied 2.

    Rounds "slow" removed no bike. The first of the backlog would go in month 3, so raise --months.
    Rounds "slower" removed no bike. The first of the backlog would go in month 4, so raise --months.

    """
  expect_report(study, "--months 2 --runs 2", stdout)
}

// Few bikes are left behind here, so the same rounds may remove one in some runs and not in others.
// Whether it found a space can depend on the sign, as these riders try just one aisle.
fn sparse_study(rounds: [Text]) -> Text {
  """
    \{
      "garage": \{ "aisles": [
        \{ "name": "A", "at_meters": 0, "length_meters": 10, "lower": 1 },
        \{ "name": "B", "at_meters": 10, "length_meters": 10, "lower": 1 }
      ] },
      "trains": [\{ "leaves": "07:00" }, \{ "leaves": "08:00" }],
      "riders": \{
        "commuters_per_weekday": 2,
        "never_return_percent": 3,
        "long_trip_percent": 3,
        "patience_seconds": \{ "min": 0, "max": 0 }
      },
      "signs": \{ "door": \{ "positions": [\{ "at_meters": 0 }] } },
      "rounds": \{ {rounds.join(", ")} }
    }
    """
}

// What the model says that a report of these plans should end with.
fn modeled_warnings(study: Study, plans: [Plan], series: Series) -> List<Text> {
  var lines = List<Text>()
  for name, rounds in study.rounds {
    diaries = plans.filter(plan => plan.rounds_name == name).flat_map(plan => {
      List.filled_by(series.runs, run => model.play(study, plan, series.months, series.seed, run))
    })

    if diaries.is_empty() or diaries.any(diary => not diary.removals.is_empty()) { continue }
    var line = "Rounds \"{name}\" removed no bike."
    month = model.first_removal_month(rounds)
    if month > series.months {
      line.add(" One abandoned on the first morning would go in month {month}, so raise --months.")
    }

    lines.push(line)
  }

  lines
}

type Days = Int where 0 <= it <= 40
type Few = Int where 1 <= it <= 3

test "either report ends by naming just those of its rounds that removed no bike" (
  days: [(Days, Days, Days); 3],
  months: Few,
  run_count: Few,
  seed: u32,
) with scenarios {
  names = ["b", "c", "a"]
  choices = List.filled_by(3, index => {
    (gap, wait, notice) = days[index]
    fields = "\"every_days\": {gap + 1}, \"tag_after_days\": {wait}, \"notice_days\": {notice}"
    "\"{names[index]}\": \{ {fields} }"
  })

  source = sparse_study(choices)
  study = Study.parse(source)
  reports: List<(Str, List<Plan>)> = [
    ("", study.plans()),
    ("--signs door", [study.find_plan("door", "none")]),
    ("--rounds c", [study.find_plan("none", "c")]),
  ]

  for (options, plans) in reports {
    printed = run_on(source, "--months {months} --runs {run_count} --seed {seed} {options}")
    lines = printed.stdout.lines()
    last_of_the_rest = if options == "" { "Run by run " } else { "B " }
    end = lines.find_where(line => line.starts_with(last_of_the_rest)) else panic("no report")
    warnings = modeled_warnings(study, plans, Series { months, runs: run_count, seed })
    expect lines[end + 1..].map(line => "{line}")
      == if warnings.is_empty() { warnings } else { [""] + warnings }
  }
}

// README.md gives these limits of the line on rounds that removed no bike.
test "rounds that removed no bike may still save trains, by moving bikes" with scenarios {
  study = StudyFile {
    aisles: [
      `{ "name": "A", "at_meters": 5, "length_meters": 10, "lower": 4, "abandoned": { "lower": 4, "days": 60 } }`,
      `{ "name": "Z", "at_meters": 50, "length_meters": 10, "lower": 8 }`,
    ],
    riders: steady_riders(3, early: 150, patience: 300),
    rounds: [
      `"back": { "every_days": 28, "tag_after_days": 21, "notice_days": 365, "move_to": "Z" }`,
    ],
  }

  printed = run_on(study.json(), "--months 1 --runs 1").stdout
  expect printed.contains("\nnone   back       3.0 ")
    and printed.contains("\nnone   none      60.0 ")
  expect printed.contains("\nRounds \"back\" removed no bike. ")
}

test "a run may be too short for some rounds without the report saying so" with scenarios {
  study = StudyFile {
    ..filling_aisle,
    rounds: [`"slow": { "every_days": 91, "tag_after_days": 91, "notice_days": 28 }`],
  }

  // A bike left on the first afternoon hasn't stood long enough by the second round.
  afternoon = StudyFile { ..study, train: "13:00" }
  expect run_on(afternoon.json(), "--runs 1").stdout
    .ends_with("\nRounds \"slow\" removed no bike.\n")
  expect not run_on(afternoon.json(), "--runs 1 --months 8").stdout.contains("removed no bike")

  // The first morning's has, so that one bike goes within the 6 months, and there's no line.
  printed = run_on(study.json(), "--runs 1").stdout
  row = printed.lines().first_where(line => line.starts_with("none   slow ")) else panic("no row")
  expect row.words().get(9) == "0.2" and not printed.contains("removed no bike")
}
