// Reports on runs that differ from one another, checked against the plain model.
import server/scenarios
import ../bikes { Rack }
import ../main { run_on }
import ../model { Counted, Diary }
import ../study { Plan, Study }

// No mean of 7 runs, or of their 14 months, is halfway between two tenths.
const runs = 7

data Modeled { plan: Plan, diaries: List<Diary> }

fn Modeled.new(study: Study, plan: Plan, seed: Int) -> Modeled {
  Modeled { plan, diaries: List.filled_by(runs, run => model.play(study, plan, 2, seed, run)) }
}

// What happened in these months of all the runs.
fn Modeled.during(self, months: [Int]) -> Diary {
  Diary {
    visits: @diaries.flat_map(diary => diary.visits.filter(visit => months.has(visit.month))),
    taggings: @diaries.flat_map(diary => diary.taggings.filter(tag => months.has(tag.month))),
    removals: @diaries.flat_map(diary => diary.removals.filter(gone => months.has(gone.month))),
    counted: @diaries.flat_map(diary => diary.counted.filter(space => months.has(space.month))),
  }
}

fn missed(diary: Diary) -> Int { diary.visits.count(visit => visit.missed_train) }
fn came_back(diary: Diary) -> Int { diary.removals.count(removal => removal.owner_came_back) }
fn mean(total: Int, count: Int = runs) -> Text { (F64(total) / F64(count)).to_fixed(1) }

// The columns that both reports end their rows with.
fn last_columns(diary: Diary, months: Int) -> Text {
  times = [50, 95].map(percent => {
    seconds = model.percentile(diary.visits, percent) else panic("nobody came")
    "{seconds / 60}:{(seconds % 60).zero_pad(2)}"
  })

  gave_up = diary.visits.count(visit => visit.gave_up)
  despite_room = diary.visits.count(visit => visit.despite_room)
  totals = [gave_up, despite_room, diary.taggings.size, diary.removals.size, came_back(diary)]
  (times + totals.map(total => mean(total, months * runs))).join(" ")
}

// The lines of a report on the runs that are modeled, with one space between their columns.
fn report_lines(study: Str, options: Str = "") -> List<Text> {
  printed = run_on(study, "--months 2 --runs {runs} {options}")
  expect printed.exit_code == 0 and printed.stderr == ""
  printed.stdout.lines().map(line => line.words().list().join(" "))
}

// Here each run turns out differently, so the reports are worked out from the plain model.
fn chancy_study(often_moves_bikes: Bool = false) -> Text {
  move_to = if often_moves_bikes { `, "move_to": "B"` } else { "" }
  """
    \{
      "garage": \{ "street_seconds": 45, "aisles": [
        \{ "name": "A", "at_meters": 0, "length_meters": 15, "lower": 2, "upper": 1 },
        \{ "name": "B", "at_meters": 20, "length_meters": 25, "lower": 2, "upper": 3, "wide": 2 }
      ] },
      "trains": [\{ "leaves": "08:00" }],
      "riders": \{
        "commuters_per_weekday": 4,
        "weekend_parkers_per_week": 1,
        "cargo_bikes_per_weekday": 1,
        "never_return_percent": 3,
        "long_trip_percent": 3,
        "early_seconds": \{ "min": 100, "max": 220 },
        "patience_seconds": \{ "min": 0, "max": 80 }
      },
      "signs": \{ "door": \{ "positions": [\{ "at_meters": 0 }] } },
      "rounds": \{
        "quick": \{ "every_days": 7, "tag_after_days": 3, "notice_days": 2 },
        "often": \{ "every_days": 5, "tag_after_days": 3, "notice_days": 3{move_to} }
      }
    }
    """
}

test "the ranking's means and verdict agree with the model, over runs that differ" with scenarios {
  seed = 2
  study = Study.parse(chancy_study())
  plans = study.plans().map(plan => Modeled(study, plan, seed))
  ranked = plans.sorted_by(plan => (missed(plan.during([0, 1])), came_back(plan.during([0, 1]))))
  rows = ranked.map(modeled => {
    whole = modeled.during([0, 1])
    trains = "{mean(missed(whole), 2 * runs)} {mean(missed(modeled.during([1])))}"
    "{modeled.plan.signs_name} {modeled.plan.rounds_name} {trains} {last_columns(whole, 2)}"
  })

  leads =
    List.filled_by(runs, run => missed(ranked[1].diaries[run]) - missed(ranked[0].diaries[run]))
  won = leads.count(lead => lead > 0)
  lost = leads.count(lead => lead < 0)
  tied = leads.count(lead => lead == 0)

  // The seed is chosen so that no two can be mixed up.
  expect Set.of([0, won, lost, tied]).size == 4

  lines = report_lines(chancy_study(), "--seed {seed}")
  expect lines[0] == "10 spaces, and 104 visits a month."
  expect lines[1] == "7 runs of 2 months from an empty garage, with seed {seed}."
  expect lines[6..12] == rows
  expect lines.last()
    == "Run by run on missed trains, the first won {won}, lost {lost} and tied {tied}."
}

fn aisle_row(name: Str, spaces: [Counted]) -> Text {
  // Each of the picture's 40 marks shows the space at its middle.
  uses = spaces.map(space => space.use).sorted_by(use => -Int(use))
  var row = "{name} "
  for mark in 0..40 {
    row.add([".", "#", "x"][Int(uses[(2 * mark + 1) * uses.size / 80])])
  }

  for rack in Rack.all {
    of_kind = spaces.filter(space => space.rack == rack)
    row.add(
      if of_kind.is_empty() { " -" } else { " {mean(of_kind.count(space => space.use == :free))}" }
    )
  }

  row
}

test "one plan's months and aisles agree with the model, over runs that differ" with scenarios {
  seed = each(2, 3)
  study = Study.parse(chancy_study())
  modeled = Modeled(study, study.find_plan("door", each("none", "quick")), seed)
  months = List.filled_by(2, month => {
    diary = modeled.during([month])
    inside = mean(diary.counted.count(space => space.use != :free))
    abandoned = mean(diary.counted.count(space => space.use == :abandoned))
    "{month + 1} {inside} {abandoned} {mean(missed(diary))} {last_columns(diary, 1)}"
  })

  last_count = modeled.during([1]).counted
  aisles = List.filled_by(2, aisle => {
    aisle_row(["A", "B"][aisle], last_count.filter(space => space.aisle == aisle))
  })

  rounds = if modeled.plan.rounds is none { "" } else { " --rounds quick" }
  lines = report_lines(chancy_study(), "--seed {seed} --signs door{rounds}")
  expect lines[0] == "10 spaces, and 104 visits a month."
  expect lines[9..11] == months
  expect lines[16..] == aisles
}

test "the bikes moved agree with the model, and are shown even for rounds that move none"
    with scenarios {
  source = chancy_study(often_moves_bikes: true)
  study = Study.parse(source)
  rounds = each("none", "quick", "often")
  diaries = Modeled(study, study.find_plan("door", rounds), 1).diaries
  moves = diaries.flat_map(diary => diary.moves)
  expect moves.is_empty() == (rounds != "often")

  row = report_lines(source).first_where(line => line.starts_with("door {rounds} "))
    else panic("no row")
  expect row.words().get(9) == mean(moves.size, 2 * runs)
  lines = report_lines(source, "--signs door --rounds {rounds}")
  expect lines[8].ends_with("tagged moved removed came back")
  for month in 0..2 {
    expect lines[9 + month].words().get(9) == mean(moves.count(move => move.month == month))
  }
}

// Riders park just before the first midnight, so any bikes that they abandon then go before the
// backlog's. That makes some runs slower to clear it than others.
fn night_study(notice_days: Int) -> Text {
  """
    \{
      "garage": \{ "aisles": [
        \{ "name": "A", "at_meters": 0, "length_meters": 10, "lower": 30, "abandoned": \{ "lower": 4 } }
      ] },
      "trains": [\{ "leaves": "00:01" }],
      "riders": \{ "commuters_per_weekday": 4, "never_return_percent": 50 },
      "rounds": \{
        "cart": \{
          "every_days": 7, "tag_after_days": 7, "notice_days": {notice_days}, "removals_per_day": 1
        }
      }
    }
    """
}

test "the staff's work agrees with the model, over runs that differ" with scenarios {
  // The longer notice leaves time to clear the backlog in some runs, but not in all.
  (notice, is_cleared) = each((16, true), (43, false))
  source = night_study(notice)
  study = Study.parse(source)
  diaries = Modeled(study, study.find_plan("none", "cart"), 1).diaries
  days = diaries.filter_map(diary => model.cleared_on(diary, 4)).sorted()
  expect Set.of(days).size > 1 and (days.size == runs) == is_cleared
  cleared = if is_cleared { "{days[runs - 1]}" } else { ">56" }
  left = List.filled_by(2, month => {
    bikes = diaries.flat_map(diary => diary.remaining.filter(bike => bike.month == month))
    (mean(bikes.count(bike => bike.is_overdue)), mean(bikes.count(bike => bike.is_backlog)))
  })

  row = report_lines(source).first_where(line => line.starts_with("none cart "))
    else panic("no row")
  expect row.ends_with(" {left[1].0} {cleared}")
  lines = report_lines(source, "--rounds cart")
  for month, (overdue, backlog) in left {
    expect lines[9 + month].ends_with(" {overdue} {backlog}")
  }
}
