// How riders search, and which of them miss their trains.
import server/scenarios
import ../main { expect_report }
import ../riders { Mix }
import ../study_files { StudyFile, steady_riders }

// The racks are full after a week, and riders have a quarter of an hour for their train.
const small_garage = StudyFile {
  aisles: [`{ "name": "A", "at_meters": 10, "length_meters": 15, "lower": 5 }`],
  riders: Mix { ..steady_riders(1, early: 900, patience: 120), never_return_percent: 100.0 },
}

test "a rider who parks in the street may still catch their train" with scenarios {
  stdout = """
    5 spaces, and 20 visits a month.
    2 runs of 1 month from an empty garage, with seed 1.
    Counts are means for a month of 28 days. Times are minutes:seconds.

                   missed  in last  search  search  gave  despite   bikes    bikes      owner
    signs  rounds  trains    month  median     95%    up     room  tagged  removed  came back
    none   none       0.0      0.0    0:32    0:32  15.0      0.0     0.0      0.0        0.0

    """
  expect_report(small_garage, "--months 1 --runs 2", stdout)
}

test "a street that takes longer than riders have costs them their train" with scenarios {
  study = StudyFile { ..small_garage, garage_fields: [`"street_seconds": 901`] }
  stdout = """
    5 spaces, and 20 visits a month.
    2 runs of 1 month from an empty garage, with seed 1.
    Counts are means for a month of 28 days. Times are minutes:seconds.

                   missed  in last  search  search  gave  despite   bikes    bikes      owner
    signs  rounds  trains    month  median     95%    up     room  tagged  removed  came back
    none   none      15.0     15.0    0:32    0:32  15.0      0.0     0.0      0.0        0.0

    """
  expect_report(study, "--months 1 --runs 2", stdout)
}

test "an aisle with next to no space for a rider is next to never their usual one" with scenarios {
  riders = Mix {
    ..steady_riders(2, early: 150, patience: 600),
    cannot_lift_percent: 100.0,
    usual_aisle_percent: 100.0,
  }

  study = StudyFile {
    aisles: [
      `{ "name": "Hall", "at_meters": 10, "length_meters": 10, "lower": 100000 }`,
      `{ "name": "Loft", "at_meters": 200, "length_meters": 5, "lower": 1, "upper": 100000 }`,
    ],
    riders,
  }

  stdout = """
    200,001 spaces, and 40 visits a month.
    1 run of 1 month from an empty garage, with seed 1.
    Counts are means for a month of 28 days. Times are minutes:seconds.

                   missed  in last  search  search  gave  despite   bikes    bikes      owner
    signs  rounds  trains    month  median     95%    up     room  tagged  removed  came back
    none   none       0.0      0.0    0:08    0:08   0.0      0.0     0.0      0.0        0.0

    """
  expect_report(study, "--months 1 --runs 1", stdout)
}

test "a sign at each of 40 aisles does as well as one at the entrance, and blank ones as none"
    with scenarios {
  var aisles = List<Text>(), per_aisle = List<Text>(), blank = List<Text>()
  for number in 1..=40 {
    name = "\"{number.zero_pad(2)}\""
    at = "\"at_meters\": {2 * number}"
    racks = `"length_meters": 4, "lower": 3, "upper": 2`
    backlog = if number % 3 == 0 { "" } else { `, "abandoned": { "lower": 3, "upper": 2 }` }
    aisles.push("\{ \"name\": {name}, {at}, {racks}{backlog} }")
    per_aisle.push("\{ {at}, \"shows\": [{name}] }")
    blank.push("\{ {at}, \"shows\": [] }")
  }

  signs: List<Text> = [
    `"entrance": { "positions": [{ "at_meters": 0 }], "refresh_seconds": 10 }`,
    "\"per-aisle\": \{ \"positions\": [{per_aisle.join(", ")}], \"refresh_seconds\": 10 }",
    "\"blank\": \{ \"positions\": [{blank.join(", ")}] }",
  ]

  study = StudyFile { aisles, riders: steady_riders(50, early: 200, patience: 600), signs }
  stdout = """
    200 spaces, and 1,000 visits a month.
    2 runs of 2 months from a backlog of 135 abandoned bikes, with seed 1.
    Counts are means for a month of 28 days. Times are minutes:seconds.

                       missed  in last  search  search  gave  despite   bikes    bikes      owner  cleared
    signs      rounds  trains    month  median     95%    up     room  tagged  removed  came back   on day
    entrance   none     340.0    340.0    0:53    1:48   0.0      0.0     0.0      0.0        0.0      >56
    per-aisle  none     340.0    340.0    0:53    1:48   0.0      0.0     0.0      0.0        0.0      >56
    none       none     640.0    640.0    1:57    3:56   0.0      0.0     0.0      0.0        0.0      >56
    blank      none     640.0    640.0    1:57    3:56   0.0      0.0     0.0      0.0        0.0      >56

    First: signs "entrance" with rounds "none".
    Next: signs "per-aisle" with rounds "none".
    Run by run on missed trains, the first won 0, lost 0 and tied 2.

    """
  expect_report(study, "--months 2 --runs 2", stdout)
}

test "riders who are all equally early fill the aisles one after another" with scenarios {
  study = StudyFile {
    aisles: [
      `{ "name": "A", "at_meters": 30, "length_meters": 100, "lower": 200, "upper": 200 }`,
      `{ "name": "B", "at_meters": 60, "length_meters": 100, "lower": 100, "upper": 100 }`,
    ],
    riders: steady_riders(620, early: 300, patience: 600),
  }

  stdout = """
    600 spaces, and 12,400 visits a month.
    1 run of 1 month from an empty garage, with seed 1.
    Counts are means for a month of 28 days. Times are minutes:seconds.

                   missed  in last  search  search   gave  despite   bikes    bikes      owner
    signs  rounds  trains    month  median     95%     up     room  tagged  removed  came back
    none   none    4600.0   4600.0    1:26    4:44  400.0      0.0     0.0      0.0        0.0

    """
  expect_report(study, "--months 1 --runs 1", stdout)
}

test "with the stairs partway along, riders fill the aisles on their way first" with scenarios {
  study = StudyFile {
    aisles: [
      `{ "name": "A", "at_meters": 10, "length_meters": 10, "lower": 2 }`,
      `{ "name": "B", "at_meters": 40, "length_meters": 10, "lower": 2 }`,
      `{ "name": "C", "at_meters": 60, "length_meters": 10, "lower": 2 }`,
    ],
    garage_fields: [`"stairs_at_meters": 40`, `"platform_seconds": 30`],
    riders: steady_riders(5, early: 106, patience: 300),
  }

  stdout = """
    6 spaces, and 100 visits a month.
    2 runs of 1 month from an empty garage, with seed 1.
    Counts are means for a month of 28 days. Times are minutes:seconds.

    The months under signs "none" with rounds "none".
    The racks are counted at noon on each month's last Friday.

            bikes    of them  missed  search  search  gave  despite   bikes    bikes      owner
    month  inside  abandoned  trains  median     95%    up     room  tagged  removed  came back
        1     5.0        0.0    40.0    0:52    1:24   0.0      0.0     0.0      0.0        0.0

    The aisles at the last count: x is abandoned, # is in use and . is free.

                                                      free   free  free
    aisle  spaces                                    lower  upper  wide
    A      ########################################    0.0      -     -
    B      ########################################    0.0      -     -
    C      ####################....................    1.0      -     -

    """
  expect_report(study, "--months 1 --runs 2 --signs none", stdout)
}

test "a rider who leaves a full aisle just as their patience runs out gives up" with scenarios {
  study = StudyFile {
    aisles: [
      `{ "name": "A", "at_meters": 5, "length_meters": 20, "lower": 4, "abandoned": { "lower": 4 } }`,
      `{ "name": "B", "at_meters": 15, "length_meters": 10, "lower": 4 }`,
    ],
    riders: steady_riders(2, early: 180, patience: 36),
    signs: [`"door": { "positions": [{ "at_meters": 0 }] }`],
  }

  stdout = """
    8 spaces, and 40 visits a month.
    2 runs of 1 month from a backlog of 4 abandoned bikes, with seed 1.
    Counts are means for a month of 28 days. Times are minutes:seconds.

                   missed  in last  search  search  gave  despite   bikes    bikes      owner  cleared
    signs  rounds  trains    month  median     95%    up     room  tagged  removed  came back   on day
    door   none       0.0      0.0    0:14    0:16   0.0      0.0     0.0      0.0        0.0      >28
    none   none      40.0     40.0    0:36    0:36  40.0     40.0     0.0      0.0        0.0      >28

    First: signs "door" with rounds "none".
    Next: signs "none" with rounds "none".
    Run by run on missed trains, the first won 2, lost 0 and tied 0.

    """
  expect_report(study, "--months 1 --runs 2", stdout)
}

test "a rider with a second of patience left searches on, and an unread sign is no help"
    with scenarios {
  study = StudyFile {
    aisles: [
      `{ "name": "A", "at_meters": 5, "length_meters": 20, "lower": 4, "abandoned": { "lower": 4 } }`,
      `{ "name": "B", "at_meters": 15, "length_meters": 10, "lower": 4 }`,
    ],
    riders: Mix { ..steady_riders(2, early: 180, patience: 37), follow_signs_percent: 0.0 },
    signs: [`"door": { "positions": [{ "at_meters": 0 }] }`],
  }

  stdout = """
    8 spaces, and 40 visits a month.
    2 runs of 1 month from a backlog of 4 abandoned bikes, with seed 1.
    Counts are means for a month of 28 days. Times are minutes:seconds.

                   missed  in last  search  search  gave  despite   bikes    bikes      owner  cleared
    signs  rounds  trains    month  median     95%    up     room  tagged  removed  came back   on day
    none   none       0.0      0.0    0:46    0:48   0.0      0.0     0.0      0.0        0.0      >28
    door   none       0.0      0.0    0:46    0:48   0.0      0.0     0.0      0.0        0.0      >28

    First: signs "none" with rounds "none".
    Next: signs "door" with rounds "none".
    Run by run on missed trains, the first won 0, lost 0 and tied 2.

    """
  expect_report(study, "--months 1 --runs 2", stdout)
}
