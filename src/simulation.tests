import ./calendar { start_of_day }
import ./helpers { rider, three_aisles }

const start = start_of_day(0)

fn tally_after(riders: [Rider]) -> Tally {
  var simulation = Simulation(three_aisles, start, 1)
  for who in riders { simulation.add_rider(who) }
  simulation.finish()
  simulation.months[0]
}

test "of two riders heading for one space, the second finds it taken and tries the next aisle" {
  tally = tally_after([rider(1, start + each(0s, 1s)), rider(2)])
  expect (tally.search_seconds(50), tally.search_seconds(100)) == (16, 40)
}

test "a train is missed only by a rider who reaches it after it has left" {
  expect tally_after([Rider { ..rider(1), train_leaves: start + 112s }]).missed_trains == 0
  expect tally_after([Rider { ..rider(1), train_leaves: start + 112s - 1ms }]).missed_trains == 1
}

test "a space is free again once its bike has been collected" {
  first = Rider { ..rider(1), returns: start + 8h }
  expect tally_after([first, rider(2, start + 7h)]).search_seconds(100) == 40
  expect tally_after([first, rider(2, start + 8h)]).search_seconds(100) == 16
}

test "giving up is needless only if a suitable space is free" {
  hasty = tally_after([rider(1), Rider { ..rider(2), patience: 0s }])
  expect (hasty.gave_up, hasty.gave_up_needlessly) == (1, 1)

  // Only the cargo bay is left for the fourth.
  full = tally_after([rider(1), rider(2), rider(3), rider(4)])
  expect (full.gave_up, full.gave_up_needlessly, full.missed_trains) == (1, 0, 1)
}
