// These tests run the real main on a simulated machine.
import server/scenarios { CommandResult, run_command }

// Nothing here is left to chance, so the reports can be worked out by hand. One rider abandons a
// bike each workday. They find aisle A's space in 8 seconds, or B's in 16, or in 32 if they try A
// first, which costs them their train. The street always does. The rounds empty both spaces every
// Monday at noon.
const tiny_study = """
  \{
    "garage": \{ "aisles": [
      \{ "name": "A", "at_meters": 0, "length_meters": 10, "lower": 1 },
      \{ "name": "B", "at_meters": 10, "length_meters": 10, "lower": 1 }
    ] },
    "trains": [\{ "leaves": "08:00" }],
    "riders": \{
      "commuters_per_weekday": 1,
      "never_return_percent": 100,
      "follow_signs_percent": 100,
      "usual_aisle_percent": 0,
      "early_seconds": \{ "min": 120, "max": 120 }
    },
    "signs": \{ "door": \{ "positions": [\{ "at_meters": 0 }] } },
    "rounds": \{ "weekly": \{ "every_days": 7, "tag_after_days": 0, "notice_days": 0 } }
  }
  """

fn with_tool(scene: fn()) {
  scenarios.run(main, autostart: false, files: [("tiny", tiny_study), ("bad", "\{}")], scene)
}

test "plans are ranked by missed trains" with scenarios {
  stdout = """
    2 spaces, and 20 visits a month.
    3 runs of 2 months from an empty garage, with seed 1.
    Counts are means for a month of 28 days. Times are minutes:seconds.

                   missed  in last  search  search  gave  despite    bikes      owner
    signs  rounds  trains    month  median     95%    up     room  removed  came back
    door   weekly    11.5     12.0    0:00    0:16  11.5      0.0      7.5        0.0
    none   weekly    15.5     16.0    0:40    0:40  11.5      0.0      7.5        0.0
    door   none      19.0     20.0    0:00    0:00  19.0      0.0      0.0        0.0
    none   none      19.5     20.0    0:40    0:40  19.0      0.0      0.0        0.0

    First: signs "door" with rounds "weekly".
    Next: signs "none" with rounds "weekly".
    Run by run on missed trains, the first won 3, lost 0 and tied 0.

    """
  with_tool(() => {
    expect run_command("tiny --months 2 --runs 3") == CommandResult { stdout }
  })
}

test "one plan is shown month by month" with scenarios {
  stdout = """
    2 spaces, and 20 visits a month.
    3 runs of 2 months from an empty garage, with seed 1.
    Counts are means for a month of 28 days. Times are minutes:seconds.

    The months under signs "none" with rounds "weekly".
    The racks are counted at noon on each month's last Friday.

            bikes    of them  missed  search  search  gave  despite    bikes      owner
    month  inside  abandoned  trains  median     95%    up     room  removed  came back
        1     2.0        2.0    15.0    0:40    0:40  11.0      0.0      7.0        0.0
        2     2.0        2.0    16.0    0:40    0:40  12.0      0.0      8.0        0.0

    The aisles at the last count: x is abandoned, # is in use and . is free.

                                                      free   free  free
    aisle  spaces                                    lower  upper  wide
    A      xxxxxxxxxxxxxxxxxxxxxxxxxxxxxxxxxxxxxxxx    0.0      -     -
    B      xxxxxxxxxxxxxxxxxxxxxxxxxxxxxxxxxxxxxxxx    0.0      -     -

    """
  with_tool(() => {
    expect run_command("tiny --months 2 --runs 3 --rounds weekly") == CommandResult { stdout }
  })
}

test "bad input is refused" with scenarios {
  with_tool(() => {
    expect run_command("x")
      == CommandResult { exit_code: 2, stderr: "garage: \"x\": no such file or folder\n" }
    expect run_command("bad")
      == CommandResult { exit_code: 2, stderr: "garage: \"garage\": is needed\n" }
    expect run_command("tiny --signs neon") == CommandResult {
      exit_code: 2,
      stderr: "garage: no signs are named \"neon\". Choose from: none, door\n",
    }

    expect run_command("tiny --rounds daily").exit_code == 2
    expect run_command("tiny --months 0").exit_code == 2
    expect run_command("tiny --runs 0").exit_code == 2
  })
}
