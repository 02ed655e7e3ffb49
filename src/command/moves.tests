// Rounds that wheel tagged bikes into one aisle.
import server/scenarios
import ../main { expect_report }
import ../riders { Mix }
import ../study_files { StudyFile, exactly, steady_riders }

test "moving tagged bikes to the back saves trains while they wait to be removed" with scenarios {
  study = StudyFile {
    aisles: [
      `{ "name": "A", "at_meters": 5, "length_meters": 10, "lower": 4, "abandoned": { "lower": 4, "days": 60 } }`,
      `{ "name": "Z", "at_meters": 50, "length_meters": 10, "lower": 8 }`,
    ],
    riders: steady_riders(3, early: 150, patience: 300),
    signs: [`"door": { "positions": [{ "at_meters": 0 }] }`],
    rounds: [
      `"stay": { "every_days": 28, "tag_after_days": 21, "notice_days": 14, "removals_per_day": 1 }`,
      `"back": { "every_days": 28, "tag_after_days": 21, "notice_days": 14, "removals_per_day": 1, "move_to": "Z" }`,
    ],
  }

  stdout = """
    12 spaces, and 60 visits a month.
    2 runs of 2 months from a backlog of 4 abandoned bikes, with seed 1.
    Counts are means for a month of 28 days. Times are minutes:seconds.

                   missed  in last  search  search  gave  despite   bikes  bikes    bikes      owner  overdue  cleared
    signs  rounds  trains    month  median     95%    up     room  tagged  moved  removed  came back  waiting   on day
    none   back       1.5      0.0    0:08    0:10   0.0      0.0     2.0    2.0      2.0        0.0      0.0       18
    door   back       1.5      0.0    0:08    0:10   0.0      0.0     2.0    2.0      2.0        0.0      0.0       18
    none   stay      18.0      0.0    0:10    0:59   0.0      0.0     2.0    0.0      2.0        0.0      0.0       18
    door   stay      18.0      0.0    0:10    0:43   0.0      0.0     2.0    0.0      2.0        0.0      0.0       18
    none   none      60.0     60.0    0:58    0:59   0.0      0.0     0.0    0.0      0.0        0.0      0.0      >56
    door   none      60.0     60.0    0:42    0:43   0.0      0.0     0.0    0.0      0.0        0.0      0.0      >56

    First: signs "none" with rounds "back".
    Next: signs "door" with rounds "back".
    Run by run on missed trains, the first won 0, lost 0 and tied 2.

    """
  expect_report(study, "--months 2 --runs 2", stdout)
}

test "the months show the bikes moved, and riders get the spaces that they left" with scenarios {
  study = StudyFile {
    aisles: [
      `{ "name": "A", "at_meters": 5, "length_meters": 10, "lower": 4, "abandoned": { "lower": 4, "days": 60 } }`,
      `{ "name": "Z", "at_meters": 50, "length_meters": 10, "lower": 8 }`,
    ],
    riders: steady_riders(3, early: 150, patience: 300),
    rounds: [
      `"back": { "every_days": 28, "tag_after_days": 21, "notice_days": 60, "move_to": "Z" }`,
    ],
  }

  stdout = """
    12 spaces, and 60 visits a month.
    2 runs of 2 months from a backlog of 4 abandoned bikes, with seed 1.
    Counts are means for a month of 28 days. Times are minutes:seconds.

    The months under signs "none" with rounds "back".
    The racks are counted at noon on each month's last Friday.

            bikes    of them  missed  search  search  gave  despite   bikes  bikes    bikes      owner  backlog
    month  inside  abandoned  trains  median     95%    up     room  tagged  moved  removed  came back     left
        1     7.0        4.0     3.0    0:08    0:10   0.0      0.0     4.0    4.0      0.0        0.0      4.0
        2     7.0        4.0     0.0    0:08    0:10   0.0      0.0     0.0    0.0      0.0        0.0      4.0

    The aisles at the last count: x is abandoned, # is in use and . is free.

                                                      free   free  free
    aisle  spaces                                    lower  upper  wide
    A      ##############################..........    1.0      -     -
    Z      xxxxxxxxxxxxxxxxxxxx....................    4.0      -     -

    Rounds "back" removed no bike. The first of the backlog would go in month 3, so raise --months.

    """
  expect_report(study, "--months 2 --runs 2 --rounds back", stdout)
}

test "when the aisle can't take every tagged bike, those that have stood longest are moved"
    with scenarios {
  study = StudyFile {
    aisles: [
      `{ "name": "A", "at_meters": 5, "length_meters": 10, "lower": 4, "abandoned": { "lower": 3, "days": 30 } }`,
      `{ "name": "B", "at_meters": 10, "length_meters": 10, "lower": 4, "abandoned": { "lower": 3, "days": 90 } }`,
      `{ "name": "Z", "at_meters": 50, "length_meters": 10, "lower": 4 }`,
    ],
    rounds: [
      `"back": { "every_days": 28, "tag_after_days": 21, "notice_days": 40, "move_to": "Z" }`,
    ],
  }

  stdout = """
    12 spaces, and 0 visits a month.
    2 runs of 1 month from a backlog of 6 abandoned bikes, with seed 1.
    Counts are means for a month of 28 days. Times are minutes:seconds.

    The months under signs "none" with rounds "back".
    The racks are counted at noon on each month's last Friday.

            bikes    of them  missed  search  search  gave  despite   bikes  bikes    bikes      owner  backlog
    month  inside  abandoned  trains  median     95%    up     room  tagged  moved  removed  came back     left
        1     6.0        6.0     0.0       -       -   0.0      0.0     6.0    4.0      0.0        0.0      6.0

    The aisles at the last count: x is abandoned, # is in use and . is free.

                                                      free   free  free
    aisle  spaces                                    lower  upper  wide
    A      xxxxxxxxxxxxxxxxxxxx....................    2.0      -     -
    B      ........................................    4.0      -     -
    Z      xxxxxxxxxxxxxxxxxxxxxxxxxxxxxxxxxxxxxxxx    0.0      -     -

    Rounds "back" removed no bike. The first of the backlog would go in month 2, so raise --months.

    """
  expect_report(study, "--months 1 --runs 2 --rounds back", stdout)
}

// The bikes are all of one age and Z is nearest the entrance, so those that were moved there are
// removed first. That makes room for 1 more at the second round, and for 5 at each one after it.
test "later rounds move the bikes that found no place, and new spaces settle ties for removal"
    with scenarios {
  study = StudyFile {
    aisles: [
      `{ "name": "Z", "at_meters": 5, "length_meters": 10, "lower": 5 }`,
      `{ "name": "A", "at_meters": 50, "length_meters": 10, "lower": 50, "abandoned": { "lower": 50, "days": 60 } }`,
    ],
    rounds: [
      `"back": { "every_days": 14, "tag_after_days": 21, "notice_days": 14, "removals_per_day": 1, "move_to": "Z" }`,
    ],
  }

  stdout = """
    55 spaces, and 0 visits a month.
    2 runs of 2 months from a backlog of 50 abandoned bikes, with seed 1.
    Counts are means for a month of 28 days. Times are minutes:seconds.

    The months under signs "none" with rounds "back".
    The racks are counted at noon on each month's last Friday.

            bikes    of them  missed  search  search  gave  despite   bikes  bikes    bikes      owner  overdue  backlog
    month  inside  abandoned  trains  median     95%    up     room  tagged  moved  removed  came back  waiting     left
        1    39.0       39.0     0.0       -       -   0.0      0.0    50.0    6.0     14.0        0.0     36.0     36.0
        2    11.0       11.0     0.0       -       -   0.0      0.0     0.0   10.0     28.0        0.0      8.0      8.0

    The aisles at the last count: x is abandoned, # is in use and . is free.

                                                      free   free  free
    aisle  spaces                                    lower  upper  wide
    Z      ........................................    5.0      -     -
    A      xxxxxxxxx...............................   39.0      -     -

    """
  expect_report(study, "--months 2 --runs 2 --rounds back", stdout)
}

test "of bikes of one age, those moved to the back go last, and keep that aisle full"
    with scenarios {
  study = StudyFile {
    aisles: [
      `{ "name": "Z", "at_meters": 50, "length_meters": 10, "lower": 5 }`,
      `{ "name": "A", "at_meters": 5, "length_meters": 10, "lower": 50, "abandoned": { "lower": 50, "days": 60 } }`,
    ],
    rounds: [
      `"back": { "every_days": 14, "tag_after_days": 21, "notice_days": 14, "removals_per_day": 1, "move_to": "Z" }`,
    ],
  }

  stdout = """
    55 spaces, and 0 visits a month.
    2 runs of 2 months from a backlog of 50 abandoned bikes, with seed 1.
    Counts are means for a month of 28 days. Times are minutes:seconds.

    The months under signs "none" with rounds "back".
    The racks are counted at noon on each month's last Friday.

            bikes    of them  missed  search  search  gave  despite   bikes  bikes    bikes      owner  overdue  backlog
    month  inside  abandoned  trains  median     95%    up     room  tagged  moved  removed  came back  waiting     left
        1    39.0       39.0     0.0       -       -   0.0      0.0    50.0    5.0     14.0        0.0     36.0     36.0
        2    11.0       11.0     0.0       -       -   0.0      0.0     0.0    0.0     28.0        0.0      8.0      8.0

    The aisles at the last count: x is abandoned, # is in use and . is free.

                                                      free   free  free
    aisle  spaces                                    lower  upper  wide
    Z      xxxxxxxxxxxxxxxxxxxxxxxxxxxxxxxxxxxxxxxx    0.0      -     -
    A      xxxxx...................................   44.0      -     -

    """
  expect_report(study, "--months 2 --runs 2 --rounds back", stdout)
}

test "owners who are back in time collect their moved bikes, and the others lose them"
    with scenarios {
  riders = Mix {
    ..steady_riders(1, early: 150, patience: 300),
    long_trip_percent: 100.0,
    long_trip_days: exactly(10),
  }

  study = StudyFile {
    aisles: [
      `{ "name": "A", "at_meters": 5, "length_meters": 10, "lower": 10 }`,
      `{ "name": "Z", "at_meters": 50, "length_meters": 10, "lower": 10 }`,
    ],
    riders,
    rounds: [
      `"kind": { "every_days": 7, "tag_after_days": 2, "notice_days": 14, "move_to": "Z" }`,
      `"harsh": { "every_days": 7, "tag_after_days": 2, "notice_days": 3, "move_to": "Z" }`,
      `"stay": { "every_days": 7, "tag_after_days": 2, "notice_days": 3 }`,
    ],
  }

  stdout = """
    20 spaces, and 20 visits a month.
    2 runs of 2 months from an empty garage, with seed 1.
    Counts are means for a month of 28 days. Times are minutes:seconds.

                   missed  in last  search  search  gave  despite   bikes  bikes    bikes      owner
    signs  rounds  trains    month  median     95%    up     room  tagged  moved  removed  came back
    none   none       0.0      0.0    0:07    0:11   0.0      0.0     0.0    0.0      0.0        0.0
    none   kind       0.0      0.0    0:06    0:09   0.0      0.0    17.5   17.5      0.0        0.0
    none   harsh      0.0      0.0    0:06    0:09   0.0      0.0    17.5   17.5     17.5       17.5
    none   stay       0.0      0.0    0:07    0:11   0.0      0.0    17.5    0.0     17.5       17.5

    First: signs "none" with rounds "none".
    Next: signs "none" with rounds "kind".
    Run by run on missed trains, the first won 0, lost 0 and tied 2.

    Rounds "kind" removed no bike.

    """
  expect_report(study, "--months 2 --runs 2", stdout)
}

test "staff fill the aisle from its far end, and riders use the rest of it" with scenarios {
  study = StudyFile {
    aisles: [
      `{ "name": "A", "at_meters": 5, "length_meters": 10, "upper": 3, "abandoned": { "upper": 3, "days": 60 } }`,
      `{ "name": "Z", "at_meters": 20, "length_meters": 60, "lower": 6, "upper": 6, "abandoned": { "lower": 1, "days": 60 } }`,
    ],
    riders: steady_riders(4, early: 180, patience: 300),
    rounds: [
      `"back": { "every_days": 28, "tag_after_days": 21, "notice_days": 60, "move_to": "Z" }`,
    ],
  }

  stdout = """
    15 spaces, and 80 visits a month.
    2 runs of 1 month from a backlog of 4 abandoned bikes, with seed 1.
    Counts are means for a month of 28 days. Times are minutes:seconds.

    The months under signs "none" with rounds "back".
    The racks are counted at noon on each month's last Friday.

            bikes    of them  missed  search  search  gave  despite   bikes  bikes    bikes      owner  backlog
    month  inside  abandoned  trains  median     95%    up     room  tagged  moved  removed  came back     left
        1     8.0        4.0     0.0    0:12    0:40   0.0      0.0     4.0    3.0      0.0        0.0      4.0

    The aisles at the last count: x is abandoned, # is in use and . is free.

                                                      free   free  free
    aisle  spaces                                    lower  upper  wide
    A      ########################################      -    0.0     -
    Z      xxxxxxxxxxxxx####.......................    3.0    4.0     -

    Rounds "back" removed no bike. The first of the backlog would go in month 3, so raise --months.

    """
  expect_report(study, "--months 1 --runs 2 --rounds back", stdout)
}

test "staff remove bikes before they move any, and moves don't count toward the limit"
    with scenarios {
  study = StudyFile {
    aisles: [
      `{ "name": "A", "at_meters": 5, "length_meters": 10, "lower": 5, "abandoned": { "lower": 5, "days": 60 } }`,
      `{ "name": "Z", "at_meters": 50, "length_meters": 10, "lower": 8 }`,
    ],
    rounds: [
      `"all": { "every_days": 28, "tag_after_days": 21, "notice_days": 0, "move_to": "Z" }`,
      `"two": { "every_days": 28, "tag_after_days": 21, "notice_days": 0, "removals_per_day": 2, "move_to": "Z" }`,
    ],
  }

  stdout = """
    13 spaces, and 0 visits a month.
    2 runs of 1 month from a backlog of 5 abandoned bikes, with seed 1.
    Counts are means for a month of 28 days. Times are minutes:seconds.

                   missed  in last  search  search  gave  despite   bikes  bikes    bikes      owner  overdue  cleared
    signs  rounds  trains    month  median     95%    up     room  tagged  moved  removed  came back  waiting   on day
    none   none       0.0      0.0       -       -   0.0      0.0     0.0    0.0      0.0        0.0      0.0      >28
    none   all        0.0      0.0       -       -   0.0      0.0     5.0    0.0      5.0        0.0      0.0        1
    none   two        0.0      0.0       -       -   0.0      0.0     5.0    3.0      5.0        0.0      0.0        3

    First: signs "none" with rounds "none".
    Next: signs "none" with rounds "all".
    Run by run on missed trains, the first won 0, lost 0 and tied 2.

    """
  expect_report(study, "--months 1 --runs 2", stdout)
}

test "staff don't move a bike to an upper rack if its rider can't lift" with scenarios {
  study = StudyFile {
    aisles: [
      `{ "name": "A", "at_meters": 5, "length_meters": 10, "lower": 20 }`,
      `{ "name": "Z", "at_meters": 50, "length_meters": 10, "lower": 2, "upper": 6 }`,
    ],
    riders: Mix {
      ..steady_riders(1, early: 180, patience: 300),
      cannot_lift_percent: 100.0,
      never_return_percent: 100.0,
    },
    rounds: [`"back": { "every_days": 7, "tag_after_days": 2, "notice_days": 40, "move_to": "Z" }`],
  }

  stdout = """
    28 spaces, and 20 visits a month.
    2 runs of 1 month from an empty garage, with seed 1.
    Counts are means for a month of 28 days. Times are minutes:seconds.

    The months under signs "none" with rounds "back".
    The racks are counted at noon on each month's last Friday.

            bikes    of them  missed  search  search  gave  despite   bikes  bikes    bikes      owner
    month  inside  abandoned  trains  median     95%    up     room  tagged  moved  removed  came back
        1    20.0       20.0     0.0    0:07    0:11   0.0      0.0    15.0    2.0      0.0        0.0

    The aisles at the last count: x is abandoned, # is in use and . is free.

                                                      free   free  free
    aisle  spaces                                    lower  upper  wide
    A      xxxxxxxxxxxxxxxxxxxxxxxxxxxxxxxxxxxx....    2.0      -     -
    Z      xxxxxxxxxx..............................    0.0    6.0     -

    Rounds "back" removed no bike. One abandoned on the first morning would go in month 2, so raise --months.

    """
  expect_report(study, "--months 1 --runs 2 --rounds back", stdout)
}

test "staff move the backlog's cargo bikes only to wide bays" with scenarios {
  study = StudyFile {
    aisles: [
      `{ "name": "A", "at_meters": 5, "length_meters": 10, "wide": 4, "abandoned": { "wide": 4, "days": 30 } }`,
      `{ "name": "Z", "at_meters": 50, "length_meters": 10, "lower": 6, "wide": 2 }`,
    ],
    riders: Mix { ..steady_riders(0, early: 300, patience: 300), cargo_bikes_per_weekday: 1 },
    rounds: [`"back": { "every_days": 7, "tag_after_days": 2, "notice_days": 40, "move_to": "Z" }`],
  }

  stdout = """
    12 spaces, and 20 visits a month.
    2 runs of 1 month from a backlog of 4 abandoned bikes, with seed 1.
    Counts are means for a month of 28 days. Times are minutes:seconds.

    The months under signs "none" with rounds "back".
    The racks are counted at noon on each month's last Friday.

            bikes    of them  missed  search  search  gave  despite   bikes  bikes    bikes      owner  backlog
    month  inside  abandoned  trains  median     95%    up     room  tagged  moved  removed  came back     left
        1     5.0        4.0     0.0    0:06    0:06   0.0      0.0     4.0    2.0      0.0        0.0      4.0

    The aisles at the last count: x is abandoned, # is in use and . is free.

                                                      free   free  free
    aisle  spaces                                    lower  upper  wide
    A      xxxxxxxxxxxxxxxxxxxx##########..........      -      -   1.0
    Z      xxxxxxxxxx..............................    6.0      -   0.0

    Rounds "back" removed no bike. The first of the backlog would go in month 2, so raise --months.

    """
  expect_report(study, "--months 1 --runs 2 --rounds back", stdout)
}
