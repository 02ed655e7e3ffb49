// Limits on removals, and garages that begin with a backlog.
import server/scenarios
import ../main { expect_report, run_on }
import ../riders { Mix }
import ../study_files { StudyFile, exactly, steady_riders }

// Three riders come each workday, and are away for six days.
fn travelers_study() -> StudyFile {
  riders = Mix {
    ..steady_riders(3, early: 180, patience: 200),
    long_trip_percent: 100.0,
    long_trip_days: exactly(6),
  }

  StudyFile {
    aisles: [`{ "name": "A", "at_meters": 10, "length_meters": 20, "lower": 40 }`],
    riders,
    rounds: [
      `"all": { "every_days": 1, "tag_after_days": 2, "notice_days": 2 }`,
      `"one": { "every_days": 1, "tag_after_days": 2, "notice_days": 2, "removals_per_day": 1 }`,
    ],
  }
}

test "a limit leaves overdue bikes waiting, and spares the owners who are back in time"
    with scenarios {
  stdout = """
    40 spaces, and 60 visits a month.
    2 runs of 2 months from an empty garage, with seed 1.
    Counts are means for a month of 28 days. Times are minutes:seconds.

                   missed  in last  search  search  gave  despite   bikes    bikes      owner  overdue
    signs  rounds  trains    month  median     95%    up     room  tagged  removed  came back  waiting
    none   none       0.0      0.0    0:11    0:14   0.0      0.0     0.0      0.0        0.0      0.0
    none   one        0.0      0.0    0:11    0:14   0.0      0.0    60.0     26.0       26.0      6.0
    none   all        0.0      0.0    0:11    0:14   0.0      0.0    60.0     57.0       57.0      0.0

    First: signs "none" with rounds "none".
    Next: signs "none" with rounds "one".
    Run by run on missed trains, the first won 0, lost 0 and tied 2.

    """
  expect_report(travelers_study(), "--months 2 --runs 2", stdout)
}

test "the months show overdue bikes if any rounds in the file have a limit" with scenarios {
  (rounds, waiting) = each(("one", "6.0"), ("all", "0.0"), ("none", "0.0"))
  printed = run_on(travelers_study().json(), "--months 2 --runs 2 --rounds {rounds}").stdout
  lines = printed.lines()
  expect lines[7].ends_with("owner  overdue") and lines[8].ends_with("came back  waiting")
  expect lines[9..11].all(line => line.ends_with(" {waiting}"))
}

test "the ranking gives the day on which each plan cleared the backlog" with scenarios {
  study = StudyFile {
    aisles: [
      `{ "name": "A", "at_meters": 10, "length_meters": 20, "lower": 40, "abandoned": { "lower": 40, "days": 30 } }`,
    ],
    riders: steady_riders(6, early: 180, patience: 200),
    rounds: [
      `"contractor": { "every_days": 7, "tag_after_days": 14, "notice_days": 7 }`,
      `"van": { "every_days": 7, "tag_after_days": 14, "notice_days": 7, "removals_per_day": 4 }`,
      `"handcart": { "every_days": 7, "tag_after_days": 14, "notice_days": 21, "removals_per_day": 1 }`,
    ],
  }

  stdout = """
    40 spaces, and 120 visits a month.
    2 runs of 2 months from a backlog of 40 abandoned bikes, with seed 1.
    Counts are means for a month of 28 days. Times are minutes:seconds.

                       missed  in last  search  search   gave  despite   bikes    bikes      owner  overdue  cleared
    signs  rounds      trains    month  median     95%     up     room  tagged  removed  came back  waiting   on day
    none   contractor    18.0      0.0    0:10    0:40   18.0      0.0    20.0     20.0        0.0      0.0        8
    none   van           19.0      0.0    0:10    0:40   19.0      0.0    20.0     20.0        0.0      0.0       17
    none   handcart      55.0      0.0    0:10    0:40   55.0      0.0    20.0     17.5        0.0      5.0      >56
    none   none         120.0    120.0    0:40    0:40  120.0      0.0     0.0      0.0        0.0      0.0      >56

    First: signs "none" with rounds "contractor".
    Next: signs "none" with rounds "van".
    Run by run on missed trains, the first won 2, lost 0 and tied 0.

    """
  expect_report(study, "--months 2 --runs 2", stdout)
}

test "the months show the backlog that's left, and its oldest bikes go first" with scenarios {
  study = StudyFile {
    aisles: [
      `{ "name": "A", "at_meters": 10, "length_meters": 20, "lower": 20, "abandoned": { "lower": 20, "days": 20 } }`,
      `{ "name": "B", "at_meters": 20, "length_meters": 20, "lower": 20, "abandoned": { "lower": 20, "days": 40 } }`,
      `{ "name": "C", "at_meters": 30, "length_meters": 20, "lower": 20, "abandoned": { "lower": 10, "days": 90 } }`,
    ],
    rounds: [
      `"van": { "every_days": 28, "tag_after_days": 14, "notice_days": 14, "removals_per_day": 1 }`,
    ],
  }

  stdout = """
    60 spaces, and 0 visits a month.
    2 runs of 2 months from a backlog of 50 abandoned bikes, with seed 1.
    Counts are means for a month of 28 days. Times are minutes:seconds.

    The months under signs "none" with rounds "van".
    The racks are counted at noon on each month's last Friday.

            bikes    of them  missed  search  search  gave  despite   bikes    bikes      owner  overdue  backlog
    month  inside  abandoned  trains  median     95%    up     room  tagged  removed  came back  waiting     left
        1    39.0       39.0     0.0       -       -   0.0      0.0    50.0     14.0        0.0     36.0     36.0
        2    11.0       11.0     0.0       -       -   0.0      0.0     0.0     28.0        0.0      8.0      8.0

    The aisles at the last count: x is abandoned, # is in use and . is free.

                                                      free   free  free
    aisle  spaces                                    lower  upper  wide
    A      xxxxxxxxxxxxxxxxxxxxxx..................    9.0      -     -
    B      ........................................   20.0      -     -
    C      ........................................   20.0      -     -

    """
  expect_report(study, "--months 2 --runs 2 --rounds van", stdout)
}

test "signs count the backlog's spaces as taken from the start" with scenarios {
  study = StudyFile {
    aisles: [
      `{ "name": "A", "at_meters": 5, "length_meters": 30, "lower": 4, "abandoned": { "lower": 4 } }`,
      `{ "name": "B", "at_meters": 10, "length_meters": 10, "lower": 4 }`,
    ],
    riders: steady_riders(2, early: 120, patience: 200),
    signs: [`"entrance": { "positions": [{ "at_meters": 0 }], "refresh_seconds": 86400 }`],
    rounds: [`"weekly": { "every_days": 7, "tag_after_days": 14, "notice_days": 7 }`],
  }

  stdout = """
    8 spaces, and 40 visits a month.
    2 runs of 1 month from a backlog of 4 abandoned bikes, with seed 1.
    Counts are means for a month of 28 days. Times are minutes:seconds.

                      missed  in last  search  search  gave  despite   bikes    bikes      owner  cleared
    signs     rounds  trains    month  median     95%    up     room  tagged  removed  came back   on day
    entrance  none       0.0      0.0    0:10    0:12   0.0      0.0     0.0      0.0        0.0      >28
    entrance  weekly     0.0      0.0    0:10    0:16   0.0      0.0     4.0      4.0        0.0       22
    none      weekly    32.0     32.0    0:58    1:00   0.0      0.0     4.0      4.0        0.0       22
    none      none      40.0     40.0    0:58    1:00   0.0      0.0     0.0      0.0        0.0      >28

    First: signs "entrance" with rounds "none".
    Next: signs "entrance" with rounds "weekly".
    Run by run on missed trains, the first won 0, lost 0 and tied 2.

    """
  expect_report(study, "--months 1 --runs 2", stdout)
}
