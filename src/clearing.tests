import ./bikes { BikeId }
import ./calendar { start_of_day }
import ./layout { AisleLayout }

const weekly = Rounds { every_days: 7, tag_after_days: 10, notice_days: 3 }

expect [0, 1, 6, 7, 8, 14].filter(day => weekly.is_due(day)) == [0, 7, 14]

test "a round tags only the bikes that have stood long enough, and they go after the notice" {
  aisle = AisleLayout { name: "A", at_meters: 0, length_meters: 10, lower: 2 }
  var garage = Garage([aisle, aisle], start_of_day(0))
  expect garage.park(Place { aisle: 1, space: 1 }, Bike { id: BikeId(1) })
  garage.advance_to(garage.now + 1s)
  expect garage.park(Place { aisle: 0, space: 0 }, Bike { id: BikeId(2) })

  garage.advance_to(start_of_day(10))
  expect tag_idle_bikes(edit garage, weekly) == 1
  garage.advance_to(start_of_day(13) - 1s)
  expect remove_overdue_bikes(edit garage).is_empty()
  garage.advance_to(start_of_day(13))
  expect remove_overdue_bikes(edit garage) == [Bike { id: BikeId(1) }]
  garage.advance_to(start_of_day(100_000))
  expect remove_overdue_bikes(edit garage).is_empty()
}
