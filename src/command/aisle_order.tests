// Ties between aisles, which go from the entrance inward and never by the file's order.
import random
import server/scenarios
import ../main { expect_report, run_on }
import ../study_files { StudyFile, steady_riders }

test "bikes of one age go from the entrance inward, and then from the corridor" with scenarios {
  study = StudyFile {
    aisles: [
      `{ "name": "Far", "at_meters": 30, "length_meters": 8, "lower": 2, "upper": 2, "wide": 2, "abandoned": { "lower": 1, "upper": 1, "wide": 1 } }`,
      `{ "name": "Near", "at_meters": 10, "length_meters": 8, "lower": 2, "upper": 2, "wide": 2, "abandoned": { "lower": 2, "upper": 1, "wide": 2 } }`,
    ],
    rounds: [
      `"van": { "every_days": 28, "tag_after_days": 0, "notice_days": 20, "removals_per_day": 1 }`,
    ],
  }

  stdout = """
    12 spaces, and 0 visits a month.
    2 runs of 1 month from a backlog of 8 abandoned bikes, with seed 1.
    Counts are means for a month of 28 days. Times are minutes:seconds.

    The months under signs "none" with rounds "van".
    The racks are counted at noon on each month's last Friday.

            bikes    of them  missed  search  search  gave  despite   bikes    bikes      owner  overdue  backlog
    month  inside  abandoned  trains  median     95%    up     room  tagged  removed  came back  waiting     left
        1     3.0        3.0     0.0       -       -   0.0      0.0     8.0      8.0        0.0      0.0      0.0

    The aisles at the last count: x is abandoned, # is in use and . is free.

                                                      free   free  free
    aisle  spaces                                    lower  upper  wide
    Far    xxxxxxxxxxxxxxxxxxxx....................    1.0    1.0   1.0
    Near   ........................................    2.0    2.0   2.0

    """
  expect_report(study, "--months 1 --runs 2 --rounds van", stdout)
}

test "staff clear the aisle nearest the entrance first, wherever the file lists it" with scenarios {
  aisles: List<Text> = [
    `{ "name": "East", "at_meters": 90, "length_meters": 10, "lower": 40, "abandoned": { "lower": 30, "days": 100 } }`,
    `{ "name": "West", "at_meters": 5, "length_meters": 10, "lower": 10, "abandoned": { "lower": 10, "days": 100 } }`,
  ]

  listed = if each(false, true) { aisles.reversed() } else { aisles }
  study = StudyFile {
    aisles: listed,
    riders: steady_riders(4, early: 150, patience: 600),
    rounds: [
      `"handcart": { "every_days": 28, "tag_after_days": 21, "notice_days": 0, "removals_per_day": 1 }`,
      `"contractor": { "every_days": 28, "tag_after_days": 21, "notice_days": 14, "removals_per_day": 40 }`,
    ],
  }

  stdout = """
    50 spaces, and 80 visits a month.
    2 runs of 2 months from a backlog of 40 abandoned bikes, with seed 1.
    Counts are means for a month of 28 days. Times are minutes:seconds.

                       missed  in last  search  search  gave  despite   bikes    bikes      owner  overdue  cleared
    signs  rounds      trains    month  median     95%    up     room  tagged  removed  came back  waiting   on day
    none   handcart       5.0      0.0    0:06    1:34   0.0      0.0    20.0     20.0        0.0      0.0       40
    none   contractor    22.0      0.0    0:06    1:35   0.0      0.0    20.0     20.0        0.0      0.0       15
    none   none          80.0     80.0    1:34    1:35   0.0      0.0     0.0      0.0        0.0      0.0      >56

    First: signs "none" with rounds "handcart".
    Next: signs "none" with rounds "contractor".
    Run by run on missed trains, the first won 2, lost 0 and tied 0.

    """
  expect_report(study, "--months 2 --runs 2", stdout)
}

test "older bikes go first, and then aisles equally far in go by name" with scenarios {
  study = StudyFile {
    aisles: [
      `{ "name": "9", "at_meters": 10, "length_meters": 10, "lower": 20, "abandoned": { "lower": 20, "days": 50 } }`,
      `{ "name": "10", "at_meters": 10, "length_meters": 10, "lower": 20, "abandoned": { "lower": 20, "days": 50 } }`,
      `{ "name": "1", "at_meters": 30, "length_meters": 10, "lower": 20, "abandoned": { "lower": 3, "days": 51 } }`,
    ],
    rounds: [
      `"handcart": { "every_days": 28, "tag_after_days": 21, "notice_days": 0, "removals_per_day": 1 }`,
    ],
  }

  stdout = """
    60 spaces, and 0 visits a month.
    2 runs of 1 month from a backlog of 43 abandoned bikes, with seed 1.
    Counts are means for a month of 28 days. Times are minutes:seconds.

    The months under signs "none" with rounds "handcart".
    The racks are counted at noon on each month's last Friday.

            bikes    of them  missed  search  search  gave  despite   bikes    bikes      owner  overdue  backlog
    month  inside  abandoned  trains  median     95%    up     room  tagged  removed  came back  waiting     left
        1    18.0       18.0     0.0       -       -   0.0      0.0    43.0     28.0        0.0     15.0     15.0

    The aisles at the last count: x is abandoned, # is in use and . is free.

                                                      free   free  free
    aisle  spaces                                    lower  upper  wide
    9      xxxxxxxxxxxxxxxxxxxxxxxxxxxxxxxxxxxx....    2.0      -     -
    10     ........................................   20.0      -     -
    1      ........................................   20.0      -     -

    """
  expect_report(study, "--months 1 --runs 2 --rounds handcart", stdout)
}

test "riders try aisles that are equally far in by name" with scenarios {
  study = StudyFile {
    aisles: [
      `{ "name": "right", "at_meters": 10, "length_meters": 10, "lower": 8 }`,
      `{ "name": "left", "at_meters": 10, "length_meters": 20, "lower": 4 }`,
    ],
    riders: steady_riders(5, early: 150, patience: 600),
  }

  stdout = """
    12 spaces, and 100 visits a month.
    2 runs of 2 months from an empty garage, with seed 1.
    Counts are means for a month of 28 days. Times are minutes:seconds.

    The months under signs "none" with rounds "none".
    The racks are counted at noon on each month's last Friday.

            bikes    of them  missed  search  search  gave  despite   bikes    bikes      owner
    month  inside  abandoned  trains  median     95%    up     room  tagged  removed  came back
        1     5.0        0.0     0.0    0:20    0:41   0.0      0.0     0.0      0.0        0.0
        2     5.0        0.0     0.0    0:20    0:41   0.0      0.0     0.0      0.0        0.0

    The aisles at the last count: x is abandoned, # is in use and . is free.

                                                      free   free  free
    aisle  spaces                                    lower  upper  wide
    right  #####...................................    7.0      -     -
    left   ########################################    0.0      -     -

    """
  expect_report(study, "--months 2 --runs 2 --signs none", stdout)
}

test "of bikes of one age, those nearest the entrance are moved first" with scenarios {
  study = StudyFile {
    aisles: [
      `{ "name": "A", "at_meters": 60, "length_meters": 10, "lower": 5 }`,
      `{ "name": "B", "at_meters": 20, "length_meters": 10, "lower": 4, "abandoned": { "lower": 4, "days": 50 } }`,
      `{ "name": "C", "at_meters": 5, "length_meters": 10, "lower": 4, "abandoned": { "lower": 4, "days": 50 } }`,
    ],
    riders: steady_riders(2, early: 120, patience: 600),
    rounds: [
      `"wheeled": { "every_days": 28, "tag_after_days": 21, "notice_days": 40, "move_to": "A" }`,
    ],
  }

  stdout = """
    13 spaces, and 40 visits a month.
    2 runs of 1 month from a backlog of 8 abandoned bikes, with seed 1.
    Counts are means for a month of 28 days. Times are minutes:seconds.

    The months under signs "none" with rounds "wheeled".
    The racks are counted at noon on each month's last Friday.

            bikes    of them  missed  search  search  gave  despite   bikes  bikes    bikes      owner  backlog
    month  inside  abandoned  trains  median     95%    up     room  tagged  moved  removed  came back     left
        1    10.0        8.0     2.0    0:08    0:08   0.0      0.0     8.0    3.0      0.0        0.0      8.0

    The aisles at the last count: x is abandoned, # is in use and . is free.

                                                      free   free  free
    aisle  spaces                                    lower  upper  wide
    A      xxxxxxxxxxxxxxxxxxxxxxxx................    2.0      -     -
    B      xxxxxxxxxxxxxxxxxxxxxxxxxxxxxxxxxxxxxxxx    0.0      -     -
    C      xxxxxxxxxx####################..........    1.0      -     -

    Rounds "wheeled" removed no bike. The first of the backlog would go in month 2, so raise --months.

    """
  expect_report(study, "--months 1 --runs 2 --rounds wheeled", stdout)
}

fn busy_study(aisles: [Text], stairs_at_meters: Int) -> Text {
  """
    \{
      "garage": \{ "stairs_at_meters": {stairs_at_meters}, "aisles": [{aisles.join(", ")}] },
      "trains": [\{ "leaves": "08:00" }],
      "riders": \{
        "commuters_per_weekday": 5,
        "cargo_bikes_per_weekday": 1,
        "usual_aisle_percent": 50,
        "never_return_percent": 10,
        "early_seconds": \{ "min": 100, "max": 200 }
      },
      "signs": \{ "door": \{ "positions": [\{ "at_meters": 0, "shows": ["9", "b"] }] } },
      "rounds": \{
        "cart": \{
          "every_days": 7, "tag_after_days": 3, "notice_days": 5, "removals_per_day": 1, "move_to": "b"
        }
      }
    }
    """
}

type Spaces = Int where 0 <= it <= 3

// The aisles are often equally far in, or as far from the stairs, and their backlogs equally old.
test "the order of the aisles in the file changes only the order of the picture's rows" (
  shapes: [(Spaces, Spaces, Spaces, Spaces, Bool); 4],
  stairs: Spaces,
  seed: u32,
) with scenarios {
  names: List<Str> = ["9", "10", "b", "B"]
  aisles = List.filled_by(4, index => {
    (mark, lower, upper, wide, has_backlog) = shapes[index]
    """
      \{
        "name": "{names[index]}", "at_meters": {10 * mark}, "length_meters": {10 + 5 * index},
        "lower": {lower}, "upper": {upper}, "wide": {wide},
        "abandoned": \{ "lower": {if has_backlog { lower } else { 0 }}, "days": 9 }
      }
      """
  })

  var order: List<Int> = [0, 1, 2, 3], rng = random.new(seed)
  rng.shuffle(edit order)
  listed = busy_study(aisles, 10 * stairs)
  shuffled = busy_study(order.map(index => aisles[index]), 10 * stairs)
  options = "--months 1 --runs 1 --seed {seed}"
  expect run_on(shuffled, options) == run_on(listed, options)

  one_plan = "{options} --signs door --rounds cart"
  printed = run_on(listed, one_plan).stdout
  lines = printed.lines()
  rows = lines[15..19]
  expect rows.map(row => row.cut(' ').0) == names
  expect run_on(shuffled, one_plan).stdout.lines()
    == lines[..15] + order.map(index => rows[index]) + lines[19..]
}
