import ./helpers { train }

fn draw(mix: Mix, day: Int, seed: Int = 1, run: Int = 0) -> List<Rider> {
  var crowd = Crowd(mix, [train("07:00"), train("08:00", 3)], seed, run)
  crowd.draw_day(day)
}

const regulars = Mix { never_return_percent: 0.0, long_trip_percent: 0.0 }

test "commuters and cargo bikes come on workdays, and weekend parkers on Friday and Saturday" {
  mix = Mix { commuters_per_weekday: 100, weekend_parkers_per_week: 5, cargo_bikes_per_weekday: 10 }
  week = List.filled_by(7, day => draw(mix, 7 + day))
  expect week.map(riders => riders.size) == [110, 110, 110, 110, 113, 2, 0]
  expect week.map(riders => riders.count(rider => rider.bike.is_cargo))
    == [10, 10, 10, 10, 10, 0, 0]
}

test "a commuter comes shortly before the train, and is back the same day" (seed: Int) {
  for rider in draw(Mix { ..regulars, commuters_per_weekday: 20 }, 1, seed) {
    expect [7h, 8h].has(rider.train_leaves - start_of_day(1))
    expect 3m <= rider.train_leaves - rider.arrives <= 12m
    expect 2m <= rider.patience <= 6m
    expect rider.returns is some(back) and 7h <= back - rider.train_leaves <= 11h
  }
}

test "weekend parkers are back on Sunday or Monday" {
  riders = draw(Mix { ..regulars, weekend_parkers_per_week: 100 }, each(4, 5))
  days = riders.filter_map(rider => (try rider.returns - start_of_day(0)) / 24h)
  expect days.size == 50 and Set.of(days) == Set.of([6, 7])
}

test "weekend parkers who take an evening train are back on Sunday or Monday too" {
  mix = Mix { ..regulars, weekend_parkers_per_week: 100 }
  var crowd = Crowd(mix, [train("18:00")], 1, 0)
  days = crowd.draw_day(4).filter_map(rider => (try rider.returns - start_of_day(0)) / 24h)
  expect Set.of(days) == Set.of([6, 7])
}

test "whenever their train leaves, each kind of rider is back when NOTES.md says" (
  trains: Timetable,
  week: u8,
  seed: Int,
) {
  monday = 7 * Int(week)
  workers = Mix { ..regulars, commuters_per_weekday: 5, cargo_bikes_per_weekday: 5 }
  var crowd = Crowd(workers, trains, seed, 0)
  for rider in crowd.draw_day(monday + each(0, 4)) {
    expect rider.returns is some(back) and 7h <= back - rider.train_leaves <= 11h
  }

  crowd = Crowd(Mix { ..regulars, weekend_parkers_per_week: 100 }, trains, seed, 0)
  parkers = crowd.draw_day(monday + 4) + crowd.draw_day(monday + 5)
  days = parkers.filter_map(rider => (try rider.returns - start_of_day(monday)) / 24h)
  expect days.size == 100 and Set.of(days) == Set.of([6, 7])
}

test "a long trip takes every length in its range, and no other" {
  long_trip_days = Range { min: 10, max: 13 }
  mix = Mix { ..regulars, commuters_per_weekday: 200, long_trip_percent: 100.0, long_trip_days }
  days = draw(mix, 0).filter_map(rider => (try rider.returns - start_of_day(0)) / 24h)
  expect Set.of(days) == Set.of([10, 11, 12, 13])
}

test "a large crowd has the shares that were asked for, and a different bike each" {
  riders = draw(Mix { commuters_per_weekday: 10_000, never_return_percent: 5.0 }, 0)
  expect 400 < riders.count(rider => rider.returns is none) < 600
  expect 2800 < riders.count(rider => not rider.bike.rider_can_lift) < 3200
  expect 7800 < riders.count(rider => rider.follows_signs) < 8200
  expect 850 < riders.count(rider => rider.habit is not none) < 1150
  expect 7300 < riders.count(rider => rider.train_leaves == start_of_day(0) + 8h) < 7700
  expect Set.of(riders.map(rider => rider.bike.id)).size == 10_000
}

test "another seed or run brings other riders" {
  mix = Mix { commuters_per_weekday: 10 }
  expect draw(mix, 0, seed: 1) != draw(mix, 0, seed: 2)
  expect draw(mix, 0, run: 0) != draw(mix, 0, run: 1)
}

test "each day is drawn afresh, and depends on the seed and the run" {
  var days = List<List<Duration>>()
  for (seed, run) in [(1, 0), (1, 1), (2, 0)] {
    var crowd = Crowd(Mix { commuters_per_weekday: 10 }, [train("08:00")], seed, run)
    for day in 0..5 { days.push(crowd.draw_day(day).map(rider => rider.patience)) }
  }

  for day in days { expect days.count(other => other == day) == 1 }
}

test "a range's middle is twice as likely as its ends" {
  range = Range { min: 10, max: 12 }
  mix = Mix { commuters_per_weekday: 4000, early_seconds: range, patience_seconds: range }
  riders = draw(mix, 0)
  for (time, expected) in [(10s, 1000), (11s, 2000), (12s, 1000)] {
    expect (riders.count(rider => rider.patience == time) - expected).abs() < 150
    expect (riders.count(rider => rider.train_leaves - rider.arrives == time) - expected).abs()
      < 150
  }
}

test "commuters and cargo bikes are away for anything from 7 to 11 hours" {
  mix = each(
    Mix { ..regulars, commuters_per_weekday: 4000 },
    Mix { ..regulars, cargo_bikes_per_weekday: 4000 },
  )
  absences = draw(mix, 0).filter_map(rider => try rider.returns - rider.train_leaves)
  expect absences.size == 4000 and absences.min() == 7h and absences.max() == 11h
}

test "every kind of rider may take a long trip, or never return" {
  mix = Mix {
    ..regulars,
    commuters_per_weekday: 1,
    weekend_parkers_per_week: 1,
    cargo_bikes_per_weekday: 1,
  }

  travelers = draw(Mix { ..mix, long_trip_percent: 100.0 }, 4)
  expect travelers.count(rider => rider.returns is some(back) and back > start_of_day(4 + 7)) == 3
  expect draw(Mix { ..mix, never_return_percent: 100.0 }, 4).count(rider => rider.returns is none)
    == 3
}
