import ./calendar { start_of_day }
import ./garage { Place }
import ./helpers { rider, three_aisles }

// Aisle A's only space is filled and emptied in turn, with these gaps between.
test "a sign shows the racks as they were at its last refresh" (gaps: List<u8>) {
  refresh_seconds = each(1, 7, 120)
  bike = rider(1).bike
  place = Place { aisle: 0, space: 0 }
  signage = Signage { positions: [Sign { at_meters: 0 }], refresh_seconds }
  var garage = Garage(three_aisles.aisles, start_of_day(0))
  var signs = Signs(signage, Floor(three_aisles), garage), second = 0, changes = List<Int>()
  for gap in gaps {
    second += gap
    signs.refresh_until(start_of_day(0) + 1s * second, garage)
    garage.advance_to(start_of_day(0) + 1s * second)
    expect garage.park(place, bike) or garage.collect(bike.id)
    changes.push(second)

    changes_seen = changes.count(at => at < second - second % refresh_seconds)
    expect signs.full_aisles(0, bike).has(0) == (changes_seen % 2 == 1)
  }
}

test "refreshes keep time on the evening before day 0, when a midnight train's riders come" {
  bike = rider(1).bike
  var garage = Garage(three_aisles.aisles, start_of_day(0) - 150s)
  var signs = Signs(Signage { positions: [Sign { at_meters: 0 }] }, Floor(three_aisles), garage)
  expect garage.park(Place { aisle: 0, space: 0 }, bike)
  for (early, is_full) in [(121s, false), (120s, true)] {
    signs.refresh_until(start_of_day(0) - early, garage)
    garage.advance_to(start_of_day(0) - early)
    expect signs.full_aisles(0, bike).has(0) == is_full
  }
}

test "a walk in either direction stops at the first sign on the way that may have news" {
  bike = rider(1).bike
  positions = [20, 5, 15].map(at_meters => Sign { at_meters })
  var garage = Garage(three_aisles.aisles, start_of_day(0))
  expect garage.park(Place { aisle: 0, space: 0 }, bike)
  signs = Signs(Signage { positions }, Floor(three_aisles), garage)
  expect [(0, 30), (5, 30), (30, 0), (20, 30), (6, 14)].map(
    ((from, to)) => signs.next_stop(from, to, garage.now, BitSet.of([0, 1]), bike)
  ) == [5, 15, 20, 30, 14]

  // Aisle B has room, so a sign can only rule it out after a refresh. The second is 12 seconds
  // away.
  expect [12s, 12s + 1ms, 2m].map(
    wait => signs.next_stop(0, 30, garage.now + 2m - wait, BitSet.of([1]), bike)
  ) == [15, 20, 30]
}
