import ./clearing { Rounds }
import ./helpers { three_aisles, train }
import ./layout { Abandoned, AisleLayout, Amount, Layout }
import ./riders { Mix, Range, Timetable }
import ./model { Diary }
import ./bikes { Rack }
import ./signs { Sign, Signage, no_signs }

fn plan_with(rounds: Rounds?, signage: Signage = no_signs) -> Plan {
  Plan { signs_name: "signs", signage, rounds_name: "rounds", rounds }
}

fn play(study: Study, plan: Plan, months: Months, seed: Int, run: Int) -> Trial {
  Trial.play(study, Floor(study.garage), plan, months, seed, run)
}

fn one_month(riders: Mix, rounds: Rounds?, leaves: Str = "08:00") -> Tally {
  study = Study { garage: three_aisles, trains: [train(leaves)], riders }
  play(study, plan_with(rounds), 1, 1, 0).months[0].tally
}

const deserters = Mix {
  commuters_per_weekday: 1,
  cannot_lift_percent: 0.0,
  never_return_percent: 100.0,
}

test "without rounds, abandoned bikes fill the garage for good" {
  tally = one_month(deserters, none)
  expect (tally.riders, tally.gave_up, tally.removals) == (20, 17, 0)
}

test "rounds win the spaces back" {
  // Three bikes are tagged on day 7 and go on day 10. The next three are tagged on 21 and go on 24.
  // A seventh is parked on day 25.
  tally = one_month(deserters, Rounds { every_days: 7, tag_after_days: 5, notice_days: 3 })
  expect (tally.gave_up, tally.removals, tally.owners_came_back) == (20 - 7, 6, 0)
}

test "an owner loses their bike only by staying away beyond the notice" {
  travelers = Mix {
    weekend_parkers_per_week: 1,
    never_return_percent: 0.0,
    long_trip_percent: 100.0,
    long_trip_days: Range { min: 2, max: 2 },
  }

  rounds = Rounds { every_days: 1, tag_after_days: 0, notice_days: 2 }
  expect one_month(travelers, rounds).owners_came_back == 4
  expect one_month(travelers, Rounds { ..rounds, notice_days: 3 }).removals == 0

  // They count even if they're only back after the last month.
  emigrants = Mix { ..travelers, long_trip_days: Range { min: 500, max: 500 } }
  expect one_month(emigrants, rounds).owners_came_back == 4
}

test "staff don't save up the removals that they had no use for" {
  // Three bikes are tagged on day 7 and are overdue on day 26, which leaves two days to take them.
  rounds = Rounds { every_days: 7, tag_after_days: 5, notice_days: 19, removals_per_day: 1 }
  tally = one_month(deserters, rounds)
  expect (tally.tags, tally.removals) == (3, 2)
}

test "riders are counted for a train on either side of midnight" {
  expect one_month(deserters, none, each("00:00", "23:59")).riders == 20
}

test "a street that takes longer than anyone has makes all who give up miss their train" (
  early_seconds: Range,
  seed: Int,
) {
  // With no spaces and no way to walk, everyone gives up at once and only the street takes time.
  street_seconds = Amount.of(early_seconds.max + 1) else return
  aisle = AisleLayout { name: "A", at_meters: 0, length_meters: 0 }
  garage = Layout { aisles: [aisle], platform_seconds: 0, street_seconds }
  study = Study { garage, trains: [train("08:00")], riders: Mix { ..deserters, early_seconds } }
  tally = play(study, plan_with(none), 1, seed, 0).months[0].tally
  expect (tally.gave_up, tally.missed_trains) == (20, 20)
}

type Few = Int where 0 <= it <= 3

test "in any garage and under any plan, each rider's search ends and is counted once" (
  shapes: [(Amount, Amount, Few, Few, Few); 3],
  stairs_at_meters: Amount,
  trains: Timetable,
  habits: Mix,
  signage: Signage,
  rounds: Rounds?,
  seed: Int,
) {
  aisles = shapes.map(((at_meters, length_meters, lower, upper, wide)) => AisleLayout {
    name: "{at_meters}",
    at_meters,
    length_meters,
    lower,
    upper,
    wide,
  })

  riders = Mix {
    ..habits,
    commuters_per_weekday: 5,
    weekend_parkers_per_week: 3,
    cargo_bikes_per_weekday: 1,
  }

  study = Study { garage: Layout { aisles, stairs_at_meters }, trains, riders }

  // A study that names an unknown aisle is refused, so any name that's drawn picks a real one.
  checked = rounds.map(drawn => Rounds {
    ..drawn,
    move_to: drawn.move_to.map(name => aisles[name.size % 3].name),
  })

  trial = play(study, plan_with(checked, signage), 2, seed, 0)
  expect trial.months.map(month => month.tally.riders) == [132, 132]
}

test "each run of a series has riders of its own" {
  riders = Mix { commuters_per_weekday: 4 }
  study = Study { garage: three_aisles, trains: [train("08:00")], riders }
  trials = Series { months: 1, runs: 3, seed: 5 }.play(study, plan_with(none)).trials
  expect trials.size == 3
  for run, trial in trials {
    expect trial.months == play(study, plan_with(none), 1, 5, run).months
    expect trials.count(other => other.months[0].tally == trial.months[0].tally) == 1
  }
}

test "the racks are counted at noon on each month's last Friday, before the staff come" {
  aisle = AisleLayout { name: "A", at_meters: 0, length_meters: 0, lower: 50 }
  riders = Mix { ..deserters, early_seconds: Range { min: 0, max: 0 } }
  sweep = Rounds { every_days: 1, tag_after_days: 0, notice_days: 0 }

  // The last Friday is the twentieth workday, and its rider parks just as the train leaves.
  cases: List<(Str, Rounds?, List<Int>)> = [
    ("12:00", none, [20, 40]),
    ("12:01", none, [19, 39]),
    ("12:00", sweep, [1, 1]),
  ]
  for (leaves, rounds, bikes) in cases {
    study = Study { garage: Layout { aisles: [aisle] }, trains: [train(leaves)], riders }
    trial = play(study, plan_with(rounds), 2, 1, 0)
    expect trial.months.map(month => month.census.aisles[0].abandoned) == bikes
  }
}

fn expect_same_month(trial: Trial, diary: Diary, month: Int) {
  Month { tally, census, leftovers } = trial.months[month]
  visits = diary.visits.filter(visit => visit.month == month)
  expect tally.riders == visits.size
  expect tally.missed_trains == visits.count(visit => visit.missed_train)
  expect tally.gave_up == visits.count(visit => visit.gave_up)
  expect tally.gave_up_needlessly == visits.count(visit => visit.despite_room)
  for percent in 5..=100 by 5 {
    expect tally.search_seconds(percent) == model.percentile(visits, percent)
  }

  expect tally.tags == diary.taggings.count(tagging => tagging.month == month)
  expect tally.moves == diary.moves.count(move => move.month == month)
  removals = diary.removals.filter(removal => removal.month == month)
  expect tally.removals == removals.size
  expect tally.owners_came_back == removals.count(removal => removal.owner_came_back)

  remaining = diary.remaining.filter(bike => bike.month == month)
  expect leftovers.overdue == remaining.count(bike => bike.is_overdue)
  expect leftovers.backlog_left == remaining.count(bike => bike.is_backlog)

  for index, aisle in census.aisles {
    spaces = diary.counted.filter(space => space.month == month and space.aisle == index)
    expect aisle.in_use == spaces.count(space => space.use == :in_use)
    expect aisle.abandoned == spaces.count(space => space.use == :abandoned)
    for rack in Rack.all {
      expect aisle.free.count(rack)
        == spaces.count(space => space.use == :free and space.rack == rack)
    }
  }
}

type Meters = Int where 0 <= it <= 40
type AisleNumber = Int where 0 <= it <= 2
type Limit = Int where 1 <= it <= 3

// These riders get in each other's way, and have little time or patience to spare.
const rush = Mix {
  commuters_per_weekday: 6,
  weekend_parkers_per_week: 3,
  cargo_bikes_per_weekday: 1,
  usual_aisle_percent: 30.0,
  never_return_percent: 3.0,
  long_trip_percent: 5.0,
  long_trip_days: Range { min: 1, max: 9 },
  early_seconds: Range { min: 90, max: 200 },
  patience_seconds: Range { min: 10, max: 150 },
}

// These are out of order. By UTF-16, the bicycle would come before the tilde.
const aisle_names: List<Text> = ["\u{1f6b2}", "9", "\u{ff5e}", "10"]

test "a run agrees with the plain model" (
  shapes: [(Meters, Meters, Few, Few, Few); 3],
  backlog: [(Few, Few, Few, Few); 3]?,
  stairs_at_meters: Meters,
  signs: [(Meters, List<Few>?)?; 3],
  refresh: u8,
  days: (Few, Few, Few)?,
  limit: Limit?,
  move_to: AisleNumber?,
  runs_at_night: Bool,
  seed: Int,
) {
  aisles = List.filled_by(3, index => {
    (at_meters, length_meters, lower, upper, wide) = shapes[index]
    bikes = backlog.map(counts => counts[index]) else (0, 0, 0, 0)
    abandoned = Abandoned {
      lower: min(bikes.0, lower),
      upper: min(bikes.1, upper),
      wide: min(bikes.2, wide),
      days: bikes.3,
    }

    name = aisle_names[index]
    AisleLayout { name, at_meters, length_meters, lower, upper, wide, abandoned }
  })

  positions = signs.filter_map(sign => {
    (at_meters, shown) = try sign
    Sign { at_meters, shows: shown.map(indexes => indexes.map(index => aisle_names[index])) }
  })

  rounds = days.map(((gap, tag_after_days, notice_days)) => Rounds {
    every_days: gap + 1,
    tag_after_days,
    notice_days,
    removals_per_day: limit,
    move_to: move_to.map(index => aisle_names[index]),
  })

  plan = plan_with(rounds, Signage { positions, refresh_seconds: Int(refresh) + 1 })
  garage = Layout { aisles, stairs_at_meters, platform_seconds: 45, street_seconds: 70 }

  // The later trains' riders meet the staff, and the morning's riders who are coming back.
  var trains: Timetable = [train("08:00", 5), train("12:02"), train("17:00")]

  // These two trains' riders meet each other, and may come in the month before their train's.
  if runs_at_night { trains = trains + [train("00:01", 5), train("23:59", 5)] }
  study = Study { garage, trains, riders: rush }
  trial = play(study, plan, 2, seed, 0)
  diary = model.play(study, plan, 2, seed, 0)
  for month in 0..2 { expect_same_month(trial, diary, month) }
  if garage.backlog() > 0 {
    expect trial.days_to_clear == model.cleared_on(diary, garage.backlog())
  }
}

type Days = Int where 0 <= it <= 400

test "rounds keep to their days through a long run" (gap: Days, wait: Days, notice: Days) {
  study = Study { garage: three_aisles, trains: [train("08:00")], riders: deserters }
  rounds = Rounds { every_days: gap + 1, tag_after_days: wait, notice_days: notice }
  months = 48
  trial = play(study, plan_with(rounds), months, 1, 0)
  diary = model.play(study, plan_with(rounds), months, 1, 0)
  for month in 0..months { expect_same_month(trial, diary, month) }

  // The month that a report's warning names is the one in which the first bike really goes.
  expect trial.months.find_where(month => month.tally.removals > 0)
    == rounds.first_removal_day() / 28
}

test "the first of a backlog goes in the month that a warning would name" (
  backlog: [(Few, Days); 3],
  gap: Days,
  wait: Days,
  notice: Days,
  limit: Limit?,
) {
  aisles = backlog.map(((lower, days)) => AisleLayout {
    name: "{days}",
    at_meters: 0,
    length_meters: 10,
    lower: 4,
    abandoned: Abandoned { lower, days },
  })

  study = Study { garage: Layout { aisles }, trains: [train("08:00")], riders: Mix {} }
  rounds = Rounds {
    every_days: gap + 1,
    tag_after_days: wait,
    notice_days: notice,
    removals_per_day: limit,
  }

  trial = play(study, plan_with(rounds), 48, 1, 0)
  expect trial.months.find_where(month => month.tally.removals > 0)
    == study.garage.oldest_backlog_days().map(days => rounds.first_removal_day(days) / 28)
}

// These are 5 meters apart, so that walks take whole seconds and there are many dead heats.
type Mark = Int where 0 <= it <= 5

test "signs that tell nobody anything change no result, wherever they hang" (
  shapes: [(Mark, Few, Few, Few); 3],
  stairs: Mark,
  marks: List<Mark>,
  are_blank: Bool,
  seed: Int,
) {
  aisles = List.filled_by(3, index => {
    (mark, length, lower, upper) = shapes[index]
    AisleLayout {
      name: "{index}",
      at_meters: 5 * mark,
      length_meters: 5 * length,
      lower: lower + 1,
      upper,
    }
  })

  // Either the signs list no aisle, or nobody reads them.
  shows: List<Text>? = if are_blank { [] } else { none }
  signage = Signage { positions: marks.map(mark => Sign { at_meters: 5 * mark, shows }) }
  riders = Mix {
    ..rush,
    commuters_per_weekday: 20,
    follow_signs_percent: if are_blank { 100.0 } else { 0.0 },
    early_seconds: Range { min: 100, max: 130 },
  }

  garage = Layout { aisles, stairs_at_meters: 5 * stairs }
  study = Study { garage, trains: [train("08:00")], riders }
  signed = play(study, plan_with(none, signage), 1, seed, 0)
  unsigned = play(study, plan_with(none), 1, seed, 0)
  expect signed.months == unsigned.months
}

type Refresh = Int where 1 <= it <= 40
type Length = Int where 0 <= it <= 2

// Riders pass several signs between two refreshes, and often reach one just as it's refreshed.
test "a run with a row of signs agrees with the plain model" (
  shapes: [(Mark, Length, Length, Length); 6],
  stairs: Mark,
  signs: [(Mark, u8); 6],
  refresh_seconds: Refresh,
  seed: Int,
) {
  aisles = List.filled_by(6, index => {
    (mark, length, lower, upper) = shapes[index]
    AisleLayout { name: "{index}", at_meters: 5 * mark, length_meters: 5 * length, lower, upper }
  })

  // Each bit hides one aisle.
  positions = signs.map(((mark, hidden)) => Sign {
    at_meters: 5 * mark,
    shows: [0, 1, 2, 3, 4, 5].filter(index => ((hidden >> index) & 1) == 0).map(index => "{index}"),
  })

  riders = Mix { ..rush, commuters_per_weekday: 12, early_seconds: Range { min: 100, max: 160 } }
  garage = Layout { aisles, stairs_at_meters: 5 * stairs }
  study = Study { garage, trains: [train("08:00")], riders }
  plan = plan_with(none, Signage { positions, refresh_seconds })
  expect_same_month(play(study, plan, 1, seed, 0), model.play(study, plan, 1, seed, 0), 0)
}
