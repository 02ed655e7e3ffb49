// The days on which riders come, and the months in which they count.
import server/scenarios
import ../main { expect_report }
import ../riders { Mix }
import ../study_files { StudyFile, steady_riders }

test "the weekend parker who leaves on Saturday isn't in Friday's count" with scenarios {
  study = StudyFile {
    aisles: [`{ "name": "A", "at_meters": 10, "length_meters": 20, "lower": 40 }`],
    riders: Mix {
      ..steady_riders(0, early: 180, patience: 300),
      never_return_percent: 100.0,
      weekend_parkers_per_week: 3,
    },
  }

  stdout = """
    40 spaces, and 12 visits a month.
    2 runs of 2 months from an empty garage, with seed 1.
    Counts are means for a month of 28 days. Times are minutes:seconds.

    The months under signs "none" with rounds "none".
    The racks are counted at noon on each month's last Friday.

            bikes    of them  missed  search  search  gave  despite   bikes    bikes      owner
    month  inside  abandoned  trains  median     95%    up     room  tagged  removed  came back
        1    11.0       11.0     0.0    0:10    0:13   0.0      0.0     0.0      0.0        0.0
        2    23.0       23.0     0.0    0:15    0:18   0.0      0.0     0.0      0.0        0.0

    The aisles at the last count: x is abandoned, # is in use and . is free.

                                                      free   free  free
    aisle  spaces                                    lower  upper  wide
    A      xxxxxxxxxxxxxxxxxxxxxxx.................   17.0      -     -

    """
  expect_report(study, "--months 2 --runs 2 --signs none", stdout)
}

test "a rider who parks before midnight counts in the month of their train" with scenarios {
  study = StudyFile {
    aisles: [`{ "name": "A", "at_meters": 10, "length_meters": 20, "lower": 40 }`],
    train: "00:01",
    riders: Mix { ..steady_riders(1, early: 180, patience: 300), never_return_percent: 100.0 },
    rounds: [`"weekly": { "every_days": 7, "tag_after_days": 7, "notice_days": 7 }`],
  }

  stdout = """
    40 spaces, and 20 visits a month.
    2 runs of 2 months from an empty garage, with seed 1.
    Counts are means for a month of 28 days. Times are minutes:seconds.

    The months under signs "none" with rounds "weekly".
    The racks are counted at noon on each month's last Friday.

            bikes    of them  missed  search  search  gave  despite   bikes    bikes      owner
    month  inside  abandoned  trains  median     95%    up     room  tagged  removed  came back
        1    14.0       14.0     0.0    0:10    0:14   0.0      0.0    11.0      6.0        0.0
        2    14.0       14.0     0.0    0:11    0:14   0.0      0.0    20.0     20.0        0.0

    The aisles at the last count: x is abandoned, # is in use and . is free.

                                                      free   free  free
    aisle  spaces                                    lower  upper  wide
    A      xxxxxxxxxxxxxx..........................   26.0      -     -

    """
  expect_report(study, "--months 2 --runs 2 --rounds weekly", stdout)
}
