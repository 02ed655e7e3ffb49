// These tests run the real main on a simulated machine. They cover the shape of the two reports,
// and bad input. Each other subject has a file in command/.
import server/scenarios { CommandResult, run_command }
import ./study_files { StudyFile, steady_riders }

// Runs the command on a study file that holds this text.
pub fn run_on(study: Str, options: Str = "") -> CommandResult {
  var outcome = CommandResult {}
  scenarios.run(main, autostart: false, files: [("study", study.bytes)], () => {
    outcome = run_command("study {options}")
  })

  outcome
}

pub fn expect_report(study: StudyFile, options: Str, stdout: Str) {
  expect run_on(study.json(), options) == CommandResult { stdout }
}

// Nothing here is left to chance, so the reports can be worked out by hand. One rider abandons a
// bike each workday. They find aisle A's space in 8 seconds, or B's in 16, or in 32 if they try A
// first, which costs them their train. The street always does. The rounds empty both spaces every
// Monday at noon.
fn tiny_study(signs_name: Str = "door") -> Text {
  """
    \{
      "garage": \{ "aisles": [
        \{ "name": "A", "at_meters": 0, "length_meters": 10, "lower": 1 },
        \{ "name": "B", "at_meters": 10, "length_meters": 10, "lower": 1 }
      ] },
      "trains": [\{ "leaves": "08:00" }],
      "riders": \{
        "commuters_per_weekday": 1,
        "never_return_percent": 100,
        "follow_signs_percent": 100,
        "usual_aisle_percent": 0,
        "early_seconds": \{ "min": 120, "max": 120 }
      },
      "signs": \{ "{signs_name}": \{ "positions": [\{ "at_meters": 0 }] } },
      "rounds": \{ "weekly": \{ "every_days": 7, "tag_after_days": 0, "notice_days": 0 } }
    }
    """
}

const bare_study = """
  \{
    "garage": \{ "aisles": [\{ "name": "A", "at_meters": 0, "length_meters": 0 }] },
    "trains": [\{ "leaves": "08:00" }],
    "riders": \{}
  }
  """

test "plans are ranked by missed trains" with scenarios {
  stdout = """
    2 spaces, and 20 visits a month.
    3 runs of 2 months from an empty garage, with seed 1.
    Counts are means for a month of 28 days. Times are minutes:seconds.

                   missed  in last  search  search  gave  despite   bikes    bikes      owner
    signs  rounds  trains    month  median     95%    up     room  tagged  removed  came back
    door   weekly    11.5     12.0    0:00    0:16  11.5      0.0     7.5      7.5        0.0
    none   weekly    15.5     16.0    0:40    0:40  11.5      0.0     7.5      7.5        0.0
    door   none      19.0     20.0    0:00    0:00  19.0      0.0     0.0      0.0        0.0
    none   none      19.5     20.0    0:40    0:40  19.0      0.0     0.0      0.0        0.0

    First: signs "door" with rounds "weekly".
    Next: signs "none" with rounds "weekly".
    Run by run on missed trains, the first won 3, lost 0 and tied 0.

    """
  expect run_on(tiny_study(), "--months 2 --runs 3") == CommandResult { stdout }
}

test "one plan is shown month by month" with scenarios {
  stdout = """
    2 spaces, and 20 visits a month.
    3 runs of 2 months from an empty garage, with seed 1.
    Counts are means for a month of 28 days. Times are minutes:seconds.

    The months under signs "none" with rounds "weekly".
    The racks are counted at noon on each month's last Friday.

            bikes    of them  missed  search  search  gave  despite   bikes    bikes      owner
    month  inside  abandoned  trains  median     95%    up     room  tagged  removed  came back
        1     2.0        2.0    15.0    0:40    0:40  11.0      0.0     7.0      7.0        0.0
        2     2.0        2.0    16.0    0:40    0:40  12.0      0.0     8.0      8.0        0.0

    The aisles at the last count: x is abandoned, # is in use and . is free.

                                                      free   free  free
    aisle  spaces                                    lower  upper  wide
    A      xxxxxxxxxxxxxxxxxxxxxxxxxxxxxxxxxxxxxxxx    0.0      -     -
    B      xxxxxxxxxxxxxxxxxxxxxxxxxxxxxxxxxxxxxxxx    0.0      -     -

    """
  expect run_on(tiny_study(), "--months 2 --runs 3 --rounds weekly") == CommandResult { stdout }
}

test "a study with no spaces, riders or choices gets one row, and no verdict" with scenarios {
  stdout = """
    0 spaces, and 0 visits a month.
    8 runs of 6 months from an empty garage, with seed 1.
    Counts are means for a month of 28 days. Times are minutes:seconds.

                   missed  in last  search  search  gave  despite   bikes    bikes      owner
    signs  rounds  trains    month  median     95%    up     room  tagged  removed  came back
    none   none       0.0      0.0       -       -   0.0      0.0     0.0      0.0        0.0

    """
  expect run_on(bare_study) == CommandResult { stdout }
}

test "a name from the file can't send commands to the terminal" with scenarios {
  printed = run_on(tiny_study(signs_name: `\u001b[2J`), "--months 1 --runs 1").stdout
  expect printed.count("[2J") == 3 and not printed.bytes.has(0x1b)
}

test "bad input is refused" with scenarios {
  scenarios.run(main, autostart: false, () => {
    expect run_command("x")
      == CommandResult { exit_code: 2, stderr: "garage: \"x\": no such file or folder\n" }
  })

  expect run_on("\{}") == CommandResult { exit_code: 2, stderr: "garage: \"garage\": is needed\n" }
  expect run_on(tiny_study(), "--signs neon") == CommandResult {
    exit_code: 2,
    stderr: "garage: no signs are named \"neon\". Choose from: none, door\n",
  }

  expect run_on(tiny_study(), "--rounds daily").exit_code == 2
  expect run_on(tiny_study(), "--months 0").exit_code == 2
  expect run_on(tiny_study(), "--runs 0").exit_code == 2
}

const forty_spaces = `{ "name": "A", "at_meters": 10, "length_meters": 20, "lower": 40 }`

test "more abandoned bikes than spaces, or a limit of none, is bad input" with scenarios {
  cellar = `{ "name": "Cellar", "at_meters": 20, "length_meters": 20, "lower": 40, "upper": 10, "abandoned": { "upper": 11 } }`
  van = `"van": { "every_days": 7, "tag_after_days": 14, "notice_days": 7, "removals_per_day": 4 }`
  no_hands =
    `"van": { "every_days": 7, "tag_after_days": 14, "notice_days": 7, "removals_per_day": 0 }`
  sound = StudyFile {
    aisles: [forty_spaces],
    riders: steady_riders(6, early: 120, patience: 200),
    rounds: [van],
  }

  expect run_on(StudyFile { ..sound, aisles: [forty_spaces, cellar] }.json()) == CommandResult {
    exit_code: 2,
    stderr: "garage: aisle \"Cellar\" has more abandoned bikes than upper spaces: 11 for 10\n",
  }

  expect run_on(StudyFile { ..sound, rounds: [no_hands] }.json()) == CommandResult {
    exit_code: 2,
    stderr: "garage: \"rounds.*.removals_per_day\": must be 1 to 1000000\n",
  }
}

test "an unknown aisle to move to is bad input, whichever plan is played" with scenarios {
  study = StudyFile {
    aisles: [`{ "name": "A", "at_meters": 5, "length_meters": 10, "lower": 5 }`],
    riders: steady_riders(1, early: 150, patience: 300),
    rounds: [
      `"back": { "every_days": 28, "tag_after_days": 21, "notice_days": 14, "move_to": "Cellar" }`,
    ],
  }

  options = each("", "--rounds none", "--rounds back")
  expect run_on(study.json(), options) == CommandResult {
    exit_code: 2,
    stderr: "garage: the rounds \"back\" move bikes to an unknown aisle, \"Cellar\"\n",
  }
}

test "a sign that shows an unknown aisle is bad input, even if it isn't played" with scenarios {
  study = StudyFile {
    aisles: [
      `{ "name": "A", "at_meters": 5, "length_meters": 20, "lower": 4, "abandoned": { "lower": 4 } }`,
      `{ "name": "B", "at_meters": 15, "length_meters": 10, "lower": 4 }`,
    ],
    riders: steady_riders(2, early: 180, patience: 300),
    signs: [`"door": { "positions": [{ "at_meters": 0, "shows": ["A", "Cellar"] }] }`],
  }

  expect run_on(study.json(), "--signs none") == CommandResult {
    exit_code: 2,
    stderr: "garage: the signs \"door\" show an unknown aisle, \"Cellar\"\n",
  }
}
