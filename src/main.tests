// These tests run the real main on a simulated machine. They cover the shape of the two reports,
// and bad input. Each other subject has a file in command/.
import random
import server/scenarios { CommandResult, run_command }
import ./riders { Mix }
import ./study_files { StudyFile, steady_riders }

// Runs the command on a study file that holds this text.
pub fn run_on(study: Str, options: Str = "") -> CommandResult {
  var outcome = CommandResult {}
  scenarios.run(main, autostart: false, files: [("study", study.bytes)], () => {
    outcome = run_command("study {options}")
  })

  outcome
}

pub fn expect_report(study: StudyFile, options: Str, stdout: Str) {
  expect run_on(study.json(), options) == CommandResult { stdout }
}

// Nothing here is left to chance, so the reports can be worked out by hand. One rider abandons a
// bike each workday. They find aisle A's space in 8 seconds, or B's in 16, or in 32 if they try A
// first, which costs them their train. The street always does. The rounds empty both spaces every
// Monday at noon.
fn tiny_study(signs_name: Str = "door") -> Text {
  """
    \{
      "garage": \{ "aisles": [
        \{ "name": "A", "at_meters": 0, "length_meters": 10, "lower": 1 },
        \{ "name": "B", "at_meters": 10, "length_meters": 10, "lower": 1 }
      ] },
      "trains": [\{ "leaves": "08:00" }],
      "riders": \{
        "commuters_per_weekday": 1,
        "never_return_percent": 100,
        "follow_signs_percent": 100,
        "usual_aisle_percent": 0,
        "early_seconds": \{ "min": 120, "max": 120 }
      },
      "signs": \{ "{signs_name}": \{ "positions": [\{ "at_meters": 0 }] } },
      "rounds": \{ "weekly": \{ "every_days": 7, "tag_after_days": 0, "notice_days": 0 } }
    }
    """
}

const bare_study = """
  \{
    "garage": \{ "aisles": [\{ "name": "A", "at_meters": 0, "length_meters": 0 }] },
    "trains": [\{ "leaves": "08:00" }],
    "riders": \{}
  }
  """

test "plans are ranked by missed trains" with scenarios {
  stdout = """
    2 spaces, and 20 visits a month.
    3 runs of 2 months from an empty garage, with seed 1.
    Counts are means for a month of 28 days. Times are minutes:seconds.

                   missed  in last  search  search  gave  despite   bikes    bikes      owner
    signs  rounds  trains    month  median     95%    up     room  tagged  removed  came back
    door   weekly    11.5     12.0    0:00    0:16  11.5      0.0     7.5      7.5        0.0
    none   weekly    15.5     16.0    0:40    0:40  11.5      0.0     7.5      7.5        0.0
    door   none      19.0     20.0    0:00    0:00  19.0      0.0     0.0      0.0        0.0
    none   none      19.5     20.0    0:40    0:40  19.0      0.0     0.0      0.0        0.0

    First: signs "door" with rounds "weekly".
    Next: signs "none" with rounds "weekly".
    Run by run on missed trains, the first won 3, lost 0 and tied 0.

    """
  expect run_on(tiny_study(), "--months 2 --runs 3") == CommandResult { stdout }
}

test "one plan is shown month by month" with scenarios {
  stdout = """
    2 spaces, and 20 visits a month.
    3 runs of 2 months from an empty garage, with seed 1.
    Counts are means for a month of 28 days. Times are minutes:seconds.

    The months under signs "none" with rounds "weekly".
    The racks are counted at noon on each month's last Friday.

            bikes    of them  missed  search  search  gave  despite   bikes    bikes      owner
    month  inside  abandoned  trains  median     95%    up     room  tagged  removed  came back
        1     2.0        2.0    15.0    0:40    0:40  11.0      0.0     7.0      7.0        0.0
        2     2.0        2.0    16.0    0:40    0:40  12.0      0.0     8.0      8.0        0.0

    The aisles at the last count: x is abandoned, # is in use and . is free.

                                                      free   free  free
    aisle  spaces                                    lower  upper  wide
    A      xxxxxxxxxxxxxxxxxxxxxxxxxxxxxxxxxxxxxxxx    0.0      -     -
    B      xxxxxxxxxxxxxxxxxxxxxxxxxxxxxxxxxxxxxxxx    0.0      -     -

    """
  expect run_on(tiny_study(), "--months 2 --runs 3 --rounds weekly") == CommandResult { stdout }
}

test "a study with no spaces, riders or choices gets one row, and no verdict" with scenarios {
  stdout = """
    0 spaces, and 0 visits a month.
    8 runs of 6 months from an empty garage, with seed 1.
    Counts are means for a month of 28 days. Times are minutes:seconds.

                   missed  in last  search  search  gave  despite   bikes    bikes      owner
    signs  rounds  trains    month  median     95%    up     room  tagged  removed  came back
    none   none       0.0      0.0       -       -   0.0      0.0     0.0      0.0        0.0

    """
  expect run_on(bare_study) == CommandResult { stdout }
}

test "a name from the file can't send commands to the terminal" with scenarios {
  printed = run_on(tiny_study(signs_name: `\u001b[2J`), "--months 1 --runs 1").stdout
  expect printed.count("[2J") == 3 and not printed.bytes.has(0x1b)
}

test "bad input is refused" with scenarios {
  scenarios.run(main, autostart: false, () => {
    expect run_command("x")
      == CommandResult { exit_code: 2, stderr: "garage: \"x\": no such file or folder\n" }
  })

  expect run_on("\{}") == CommandResult { exit_code: 2, stderr: "garage: \"garage\": is needed\n" }
  expect run_on(tiny_study(), "--signs neon") == CommandResult {
    exit_code: 2,
    stderr: "garage: no signs are named \"neon\". Choose from: none, door\n",
  }

  expect run_on(tiny_study(), "--rounds daily").exit_code == 2
  expect run_on(tiny_study(), "--months 0").exit_code == 2
  expect run_on(tiny_study(), "--runs 0").exit_code == 2
}

// The racks are full after a week, and riders have a quarter of an hour for their train.
const small_garage = StudyFile {
  aisles: [`{ "name": "A", "at_meters": 10, "length_meters": 15, "lower": 5 }`],
  riders: Mix { ..steady_riders(1, early: 900, patience: 120), never_return_percent: 100.0 },
}

test "a rider who parks in the street may still catch their train" with scenarios {
  stdout = """
    5 spaces, and 20 visits a month.
    2 runs of 1 month from an empty garage, with seed 1.
    Counts are means for a month of 28 days. Times are minutes:seconds.

                   missed  in last  search  search  gave  despite   bikes    bikes      owner
    signs  rounds  trains    month  median     95%    up     room  tagged  removed  came back
    none   none       0.0      0.0    0:32    0:32  15.0      0.0     0.0      0.0        0.0

    """
  expect_report(small_garage, "--months 1 --runs 2", stdout)
}

test "a street that takes longer than riders have costs them their train" with scenarios {
  study = StudyFile { ..small_garage, garage_fields: [`"street_seconds": 901`] }
  stdout = """
    5 spaces, and 20 visits a month.
    2 runs of 1 month from an empty garage, with seed 1.
    Counts are means for a month of 28 days. Times are minutes:seconds.

                   missed  in last  search  search  gave  despite   bikes    bikes      owner
    signs  rounds  trains    month  median     95%    up     room  tagged  removed  came back
    none   none      15.0     15.0    0:32    0:32  15.0      0.0     0.0      0.0        0.0

    """
  expect_report(study, "--months 1 --runs 2", stdout)
}

const forty_spaces = `{ "name": "A", "at_meters": 10, "length_meters": 20, "lower": 40 }`

test "more abandoned bikes than spaces, or a limit of none, is bad input" with scenarios {
  cellar = `{ "name": "Cellar", "at_meters": 20, "length_meters": 20, "lower": 40, "upper": 10, "abandoned": { "upper": 11 } }`
  van = `"van": { "every_days": 7, "tag_after_days": 14, "notice_days": 7, "removals_per_day": 4 }`
  no_hands =
    `"van": { "every_days": 7, "tag_after_days": 14, "notice_days": 7, "removals_per_day": 0 }`
  sound = StudyFile {
    aisles: [forty_spaces],
    riders: steady_riders(6, early: 120, patience: 200),
    rounds: [van],
  }

  expect run_on(StudyFile { ..sound, aisles: [forty_spaces, cellar] }.json()) == CommandResult {
    exit_code: 2,
    stderr: "garage: aisle \"Cellar\" has more abandoned bikes than upper spaces: 11 for 10\n",
  }

  expect run_on(StudyFile { ..sound, rounds: [no_hands] }.json()) == CommandResult {
    exit_code: 2,
    stderr: "garage: \"rounds.*.removals_per_day\": must be 1 to 1000000\n",
  }
}

test "bikes of one age go from the entrance inward, and then from the corridor" with scenarios {
  study = StudyFile {
    aisles: [
      `{ "name": "Far", "at_meters": 30, "length_meters": 8, "lower": 2, "upper": 2, "wide": 2, "abandoned": { "lower": 1, "upper": 1, "wide": 1 } }`,
      `{ "name": "Near", "at_meters": 10, "length_meters": 8, "lower": 2, "upper": 2, "wide": 2, "abandoned": { "lower": 2, "upper": 1, "wide": 2 } }`,
    ],
    rounds: [
      `"van": { "every_days": 28, "tag_after_days": 0, "notice_days": 20, "removals_per_day": 1 }`,
    ],
  }

  stdout = """
    12 spaces, and 0 visits a month.
    2 runs of 1 month from a backlog of 8 abandoned bikes, with seed 1.
    Counts are means for a month of 28 days. Times are minutes:seconds.

    The months under signs "none" with rounds "van".
    The racks are counted at noon on each month's last Friday.

            bikes    of them  missed  search  search  gave  despite   bikes    bikes      owner  overdue  backlog
    month  inside  abandoned  trains  median     95%    up     room  tagged  removed  came back  waiting     left
        1     3.0        3.0     0.0       -       -   0.0      0.0     8.0      8.0        0.0      0.0      0.0

    The aisles at the last count: x is abandoned, # is in use and . is free.

                                                      free   free  free
    aisle  spaces                                    lower  upper  wide
    Far    xxxxxxxxxxxxxxxxxxxx....................    1.0    1.0   1.0
    Near   ........................................    2.0    2.0   2.0

    """
  expect_report(study, "--months 1 --runs 2 --rounds van", stdout)
}

test "an unknown aisle to move to is bad input, whichever plan is played" with scenarios {
  study = StudyFile {
    aisles: [`{ "name": "A", "at_meters": 5, "length_meters": 10, "lower": 5 }`],
    riders: steady_riders(1, early: 150, patience: 300),
    rounds: [
      `"back": { "every_days": 28, "tag_after_days": 21, "notice_days": 14, "move_to": "Cellar" }`,
    ],
  }

  options = each("", "--rounds none", "--rounds back")
  expect run_on(study.json(), options) == CommandResult {
    exit_code: 2,
    stderr: "garage: the rounds \"back\" move bikes to an unknown aisle, \"Cellar\"\n",
  }
}

test "staff clear the aisle nearest the entrance first, wherever the file lists it" with scenarios {
  aisles: List<Text> = [
    `{ "name": "East", "at_meters": 90, "length_meters": 10, "lower": 40, "abandoned": { "lower": 30, "days": 100 } }`,
    `{ "name": "West", "at_meters": 5, "length_meters": 10, "lower": 10, "abandoned": { "lower": 10, "days": 100 } }`,
  ]

  listed = if each(false, true) { aisles.reversed() } else { aisles }
  study = StudyFile {
    aisles: listed,
    riders: steady_riders(4, early: 150, patience: 600),
    rounds: [
      `"handcart": { "every_days": 28, "tag_after_days": 21, "notice_days": 0, "removals_per_day": 1 }`,
      `"contractor": { "every_days": 28, "tag_after_days": 21, "notice_days": 14, "removals_per_day": 40 }`,
    ],
  }

  stdout = """
    50 spaces, and 80 visits a month.
    2 runs of 2 months from a backlog of 40 abandoned bikes, with seed 1.
    Counts are means for a month of 28 days. Times are minutes:seconds.

                       missed  in last  search  search  gave  despite   bikes    bikes      owner  overdue  cleared
    signs  rounds      trains    month  median     95%    up     room  tagged  removed  came back  waiting   on day
    none   handcart       5.0      0.0    0:06    1:34   0.0      0.0    20.0     20.0        0.0      0.0       40
    none   contractor    22.0      0.0    0:06    1:35   0.0      0.0    20.0     20.0        0.0      0.0       15
    none   none          80.0     80.0    1:34    1:35   0.0      0.0     0.0      0.0        0.0      0.0      >56

    First: signs "none" with rounds "handcart".
    Next: signs "none" with rounds "contractor".
    Run by run on missed trains, the first won 2, lost 0 and tied 0.

    """
  expect_report(study, "--months 2 --runs 2", stdout)
}

test "older bikes go first, and then aisles equally far in go by name" with scenarios {
  study = StudyFile {
    aisles: [
      `{ "name": "9", "at_meters": 10, "length_meters": 10, "lower": 20, "abandoned": { "lower": 20, "days": 50 } }`,
      `{ "name": "10", "at_meters": 10, "length_meters": 10, "lower": 20, "abandoned": { "lower": 20, "days": 50 } }`,
      `{ "name": "1", "at_meters": 30, "length_meters": 10, "lower": 20, "abandoned": { "lower": 3, "days": 51 } }`,
    ],
    rounds: [
      `"handcart": { "every_days": 28, "tag_after_days": 21, "notice_days": 0, "removals_per_day": 1 }`,
    ],
  }

  stdout = """
    60 spaces, and 0 visits a month.
    2 runs of 1 month from a backlog of 43 abandoned bikes, with seed 1.
    Counts are means for a month of 28 days. Times are minutes:seconds.

    The months under signs "none" with rounds "handcart".
    The racks are counted at noon on each month's last Friday.

            bikes    of them  missed  search  search  gave  despite   bikes    bikes      owner  overdue  backlog
    month  inside  abandoned  trains  median     95%    up     room  tagged  removed  came back  waiting     left
        1    18.0       18.0     0.0       -       -   0.0      0.0    43.0     28.0        0.0     15.0     15.0

    The aisles at the last count: x is abandoned, # is in use and . is free.

                                                      free   free  free
    aisle  spaces                                    lower  upper  wide
    9      xxxxxxxxxxxxxxxxxxxxxxxxxxxxxxxxxxxx....    2.0      -     -
    10     ........................................   20.0      -     -
    1      ........................................   20.0      -     -

    """
  expect_report(study, "--months 1 --runs 2 --rounds handcart", stdout)
}

test "riders try aisles that are equally far in by name" with scenarios {
  study = StudyFile {
    aisles: [
      `{ "name": "right", "at_meters": 10, "length_meters": 10, "lower": 8 }`,
      `{ "name": "left", "at_meters": 10, "length_meters": 20, "lower": 4 }`,
    ],
    riders: steady_riders(5, early: 150, patience: 600),
  }

  stdout = """
    12 spaces, and 100 visits a month.
    2 runs of 2 months from an empty garage, with seed 1.
    Counts are means for a month of 28 days. Times are minutes:seconds.

    The months under signs "none" with rounds "none".
    The racks are counted at noon on each month's last Friday.

            bikes    of them  missed  search  search  gave  despite   bikes    bikes      owner
    month  inside  abandoned  trains  median     95%    up     room  tagged  removed  came back
        1     5.0        0.0     0.0    0:20    0:41   0.0      0.0     0.0      0.0        0.0
        2     5.0        0.0     0.0    0:20    0:41   0.0      0.0     0.0      0.0        0.0

    The aisles at the last count: x is abandoned, # is in use and . is free.

                                                      free   free  free
    aisle  spaces                                    lower  upper  wide
    right  #####...................................    7.0      -     -
    left   ########################################    0.0      -     -

    """
  expect_report(study, "--months 2 --runs 2 --signs none", stdout)
}

test "of bikes of one age, those nearest the entrance are moved first" with scenarios {
  study = StudyFile {
    aisles: [
      `{ "name": "A", "at_meters": 60, "length_meters": 10, "lower": 5 }`,
      `{ "name": "B", "at_meters": 20, "length_meters": 10, "lower": 4, "abandoned": { "lower": 4, "days": 50 } }`,
      `{ "name": "C", "at_meters": 5, "length_meters": 10, "lower": 4, "abandoned": { "lower": 4, "days": 50 } }`,
    ],
    riders: steady_riders(2, early: 120, patience: 600),
    rounds: [
      `"wheeled": { "every_days": 28, "tag_after_days": 21, "notice_days": 40, "move_to": "A" }`,
    ],
  }

  stdout = """
    13 spaces, and 40 visits a month.
    2 runs of 1 month from a backlog of 8 abandoned bikes, with seed 1.
    Counts are means for a month of 28 days. Times are minutes:seconds.

    The months under signs "none" with rounds "wheeled".
    The racks are counted at noon on each month's last Friday.

            bikes    of them  missed  search  search  gave  despite   bikes  bikes    bikes      owner  backlog
    month  inside  abandoned  trains  median     95%    up     room  tagged  moved  removed  came back     left
        1    10.0        8.0     2.0    0:08    0:08   0.0      0.0     8.0    3.0      0.0        0.0      8.0

    The aisles at the last count: x is abandoned, # is in use and . is free.

                                                      free   free  free
    aisle  spaces                                    lower  upper  wide
    A      xxxxxxxxxxxxxxxxxxxxxxxx................    2.0      -     -
    B      xxxxxxxxxxxxxxxxxxxxxxxxxxxxxxxxxxxxxxxx    0.0      -     -
    C      xxxxxxxxxx####################..........    1.0      -     -

    Rounds "wheeled" removed no bike. The first of the backlog would go in month 2, so raise --months.

    """
  expect_report(study, "--months 1 --runs 2 --rounds wheeled", stdout)
}

fn busy_study(aisles: [Text], stairs_at_meters: Int) -> Text {
  """
    \{
      "garage": \{ "stairs_at_meters": {stairs_at_meters}, "aisles": [{aisles.join(", ")}] },
      "trains": [\{ "leaves": "08:00" }],
      "riders": \{
        "commuters_per_weekday": 5,
        "cargo_bikes_per_weekday": 1,
        "usual_aisle_percent": 50,
        "never_return_percent": 10,
        "early_seconds": \{ "min": 100, "max": 200 }
      },
      "signs": \{ "door": \{ "positions": [\{ "at_meters": 0, "shows": ["9", "b"] }] } },
      "rounds": \{
        "cart": \{
          "every_days": 7, "tag_after_days": 3, "notice_days": 5, "removals_per_day": 1, "move_to": "b"
        }
      }
    }
    """
}

type Spaces = Int where 0 <= it <= 3

// The aisles are often equally far in, or as far from the stairs, and their backlogs equally old.
test "the order of the aisles in the file changes only the order of the picture's rows" (
  shapes: [(Spaces, Spaces, Spaces, Spaces, Bool); 4],
  stairs: Spaces,
  seed: u32,
) with scenarios {
  names: List<Str> = ["9", "10", "b", "B"]
  aisles = List.filled_by(4, index => {
    (mark, lower, upper, wide, has_backlog) = shapes[index]
    """
      \{
        "name": "{names[index]}", "at_meters": {10 * mark}, "length_meters": {10 + 5 * index},
        "lower": {lower}, "upper": {upper}, "wide": {wide},
        "abandoned": \{ "lower": {if has_backlog { lower } else { 0 }}, "days": 9 }
      }
      """
  })

  var order: List<Int> = [0, 1, 2, 3], rng = random.new(seed)
  rng.shuffle(edit order)
  listed = busy_study(aisles, 10 * stairs)
  shuffled = busy_study(order.map(index => aisles[index]), 10 * stairs)
  options = "--months 1 --runs 1 --seed {seed}"
  expect run_on(shuffled, options) == run_on(listed, options)

  one_plan = "{options} --signs door --rounds cart"
  printed = run_on(listed, one_plan).stdout
  lines = printed.lines()
  rows = lines[15..19]
  expect rows.map(row => row.cut(' ').0) == names
  expect run_on(shuffled, one_plan).stdout.lines()
    == lines[..15] + order.map(index => rows[index]) + lines[19..]
}

test "an aisle with next to no space for a rider is next to never their usual one" with scenarios {
  riders = Mix {
    ..steady_riders(2, early: 150, patience: 600),
    cannot_lift_percent: 100.0,
    usual_aisle_percent: 100.0,
  }

  study = StudyFile {
    aisles: [
      `{ "name": "Hall", "at_meters": 10, "length_meters": 10, "lower": 100000 }`,
      `{ "name": "Loft", "at_meters": 200, "length_meters": 5, "lower": 1, "upper": 100000 }`,
    ],
    riders,
  }

  stdout = """
    200,001 spaces, and 40 visits a month.
    1 run of 1 month from an empty garage, with seed 1.
    Counts are means for a month of 28 days. Times are minutes:seconds.

                   missed  in last  search  search  gave  despite   bikes    bikes      owner
    signs  rounds  trains    month  median     95%    up     room  tagged  removed  came back
    none   none       0.0      0.0    0:08    0:08   0.0      0.0     0.0      0.0        0.0

    """
  expect_report(study, "--months 1 --runs 1", stdout)
}

test "a sign at each of 40 aisles does as well as one at the entrance, and blank ones as none"
    with scenarios {
  var aisles = List<Text>(), per_aisle = List<Text>(), blank = List<Text>()
  for number in 1..=40 {
    name = "\"{number.zero_pad(2)}\""
    at = "\"at_meters\": {2 * number}"
    racks = `"length_meters": 4, "lower": 3, "upper": 2`
    backlog = if number % 3 == 0 { "" } else { `, "abandoned": { "lower": 3, "upper": 2 }` }
    aisles.push("\{ \"name\": {name}, {at}, {racks}{backlog} }")
    per_aisle.push("\{ {at}, \"shows\": [{name}] }")
    blank.push("\{ {at}, \"shows\": [] }")
  }

  signs: List<Text> = [
    `"entrance": { "positions": [{ "at_meters": 0 }], "refresh_seconds": 10 }`,
    "\"per-aisle\": \{ \"positions\": [{per_aisle.join(", ")}], \"refresh_seconds\": 10 }",
    "\"blank\": \{ \"positions\": [{blank.join(", ")}] }",
  ]

  study = StudyFile { aisles, riders: steady_riders(50, early: 200, patience: 600), signs }
  stdout = """
    200 spaces, and 1,000 visits a month.
    2 runs of 2 months from a backlog of 135 abandoned bikes, with seed 1.
    Counts are means for a month of 28 days. Times are minutes:seconds.

                       missed  in last  search  search  gave  despite   bikes    bikes      owner  cleared
    signs      rounds  trains    month  median     95%    up     room  tagged  removed  came back   on day
    entrance   none     340.0    340.0    0:53    1:48   0.0      0.0     0.0      0.0        0.0      >56
    per-aisle  none     340.0    340.0    0:53    1:48   0.0      0.0     0.0      0.0        0.0      >56
    none       none     640.0    640.0    1:57    3:56   0.0      0.0     0.0      0.0        0.0      >56
    blank      none     640.0    640.0    1:57    3:56   0.0      0.0     0.0      0.0        0.0      >56

    First: signs "entrance" with rounds "none".
    Next: signs "per-aisle" with rounds "none".
    Run by run on missed trains, the first won 0, lost 0 and tied 2.

    """
  expect_report(study, "--months 2 --runs 2", stdout)
}

test "riders who are all equally early fill the aisles one after another" with scenarios {
  study = StudyFile {
    aisles: [
      `{ "name": "A", "at_meters": 30, "length_meters": 100, "lower": 200, "upper": 200 }`,
      `{ "name": "B", "at_meters": 60, "length_meters": 100, "lower": 100, "upper": 100 }`,
    ],
    riders: steady_riders(620, early: 300, patience: 600),
  }

  stdout = """
    600 spaces, and 12,400 visits a month.
    1 run of 1 month from an empty garage, with seed 1.
    Counts are means for a month of 28 days. Times are minutes:seconds.

                   missed  in last  search  search   gave  despite   bikes    bikes      owner
    signs  rounds  trains    month  median     95%     up     room  tagged  removed  came back
    none   none    4600.0   4600.0    1:26    4:44  400.0      0.0     0.0      0.0        0.0

    """
  expect_report(study, "--months 1 --runs 1", stdout)
}
