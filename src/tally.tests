fn tally_of(visits: [(u8, Parking, Bool)]) -> Tally {
  var tally = Tally()
  for (seconds, parking, missed_train) in visits {
    tally.record(Visit { search_time: 1s * Int(seconds), parking, missed_train })
  }

  tally
}

test "a total agrees with one sorted list of all the visits" (
  first: List<(u8, Parking, Bool)>,
  second: List<(u8, Parking, Bool)>,
) {
  total = Tally.total([tally_of(first), tally_of(second)])
  visits = first + second
  expect total.riders == visits.size
  expect total.missed_trains == visits.count(visit => visit.2)
  expect total.gave_up == visits.count(visit => visit.1 is :street | :street_needlessly)
  expect total.gave_up_needlessly == visits.count(visit => visit.1 is :street_needlessly)

  times = visits.map(visit => Int(visit.0)).sorted()
  for percent in [50, 95, 100] {
    expect total.search_seconds(percent) == times.get((times.size * percent).ceil_div(100) - 1)
  }
}
