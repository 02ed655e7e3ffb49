import ./clearing { Rounds }
import ./helpers { three_aisles, train }
import ./layout { AisleLayout, Amount, Layout }
import ./riders { Mix, Range, Timetable }
import ./signs { Signage, no_signs }

fn plan_with(rounds: Rounds?, signage: Signage = no_signs) -> Plan {
  Plan { signs_name: "signs", signage, rounds_name: "rounds", rounds }
}

fn one_month(riders: Mix, rounds: Rounds?, leaves: Str = "08:00") -> Tally {
  study = Study { garage: three_aisles, trains: [train(leaves)], riders }
  Trial.play(study, plan_with(rounds), 1, 1, 0).months[0]
}

const deserters = Mix {
  commuters_per_weekday: 1,
  cannot_lift_percent: 0.0,
  never_return_percent: 100.0,
}

test "without rounds, abandoned bikes fill the garage for good" {
  tally = one_month(deserters, none)
  expect (tally.riders, tally.gave_up, tally.removals) == (20, 17, 0)
}

test "rounds win the spaces back" {
  // Three bikes are tagged on day 7 and go on day 10. The next three are tagged on 21 and go on 24.
  // A seventh is parked on day 25.
  tally = one_month(deserters, Rounds { every_days: 7, tag_after_days: 5, notice_days: 3 })
  expect (tally.gave_up, tally.removals, tally.owners_came_back) == (20 - 7, 6, 0)
}

test "an owner loses their bike only by staying away beyond the notice" {
  travelers = Mix {
    weekend_parkers_per_week: 1,
    never_return_percent: 0.0,
    long_trip_percent: 100.0,
    long_trip_days: Range { min: 2, max: 2 },
  }

  rounds = Rounds { every_days: 1, tag_after_days: 0, notice_days: 2 }
  expect one_month(travelers, rounds).owners_came_back == 4
  expect one_month(travelers, Rounds { ..rounds, notice_days: 3 }).removals == 0

  // They count even if they're only back after the last month.
  emigrants = Mix { ..travelers, long_trip_days: Range { min: 500, max: 500 } }
  expect one_month(emigrants, rounds).owners_came_back == 4
}

test "riders are counted for a train on either side of midnight" {
  expect one_month(deserters, none, each("00:00", "23:59")).riders == 20
}

type Few = Int where 0 <= it <= 3

test "in any garage and under any plan, each rider's search ends and is counted once" (
  shapes: [(Amount, Amount, Few, Few, Few); 3],
  stairs_at_meters: Amount,
  trains: Timetable,
  habits: Mix,
  signage: Signage,
  rounds: Rounds?,
  seed: Int,
) {
  aisles = shapes.map(((at_meters, length_meters, lower, upper, wide)) => AisleLayout {
    name: "{at_meters}",
    at_meters,
    length_meters,
    lower,
    upper,
    wide,
  })

  riders = Mix {
    ..habits,
    commuters_per_weekday: 5,
    weekend_parkers_per_week: 3,
    cargo_bikes_per_weekday: 1,
  }

  study = Study { garage: Layout { aisles, stairs_at_meters }, trains, riders }
  trial = Trial.play(study, plan_with(rounds, signage), 2, seed, 0)
  expect trial.months.map(month => month.riders) == [132, 132]
}
