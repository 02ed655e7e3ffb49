import ./bikes { BikeId, RackCounts }
import ./calendar { start_of_day }
import ./layout { AisleLayout }

const weekly = Rounds { every_days: 7, tag_after_days: 10, notice_days: 3 }

expect [0, 1, 6, 7, 8, 14].filter(day => weekly.is_due(day)) == [0, 7, 14]

test "a round tags only the bikes that have stood long enough, and they go after the notice" {
  aisle = AisleLayout { name: "A", at_meters: 0, length_meters: 10, lower: 2 }
  var garage = Garage([aisle, aisle], start_of_day(0))
  expect garage.park(Place { aisle: 1, space: 1 }, Bike { id: BikeId(1) })
  garage.advance_to(garage.now + 1s)
  expect garage.park(Place { aisle: 0, space: 0 }, Bike { id: BikeId(2) })

  garage.advance_to(start_of_day(10))
  expect tag_idle_bikes(edit garage, weekly) == 1
  garage.advance_to(start_of_day(13) - 1s)
  expect remove_overdue_bikes(edit garage, weekly).is_empty()
  garage.advance_to(start_of_day(13))
  expect remove_overdue_bikes(edit garage, weekly) == [Bike { id: BikeId(1) }]
  garage.advance_to(start_of_day(100_000))
  expect remove_overdue_bikes(edit garage, weekly).is_empty()
}

const handcart = Rounds { every_days: 1, tag_after_days: 0, notice_days: 0, removals_per_day: 2 }

// Each aisle's spaces are lower, lower, upper and wide. A bike's number is its aisle and its space.
fn garage_with(arrivals: [List<Int>]) -> Garage {
  aisle = AisleLayout { name: "A", at_meters: 0, length_meters: 10, lower: 2, upper: 1, wide: 1 }
  var garage = Garage([aisle, aisle], start_of_day(0))
  for at_once in arrivals {
    for number in at_once {
      place = Place { aisle: number / 10, space: number % 10 }
      expect garage.park(place, Bike { id: BikeId(number), is_cargo: place.space == 3 })
    }

    garage.advance_to(garage.now + 1ms)
  }

  _ = tag_idle_bikes(edit garage, handcart)
  garage
}

fn cart_away(edit garage: Garage) -> List<Int> {
  remove_overdue_bikes(edit garage, handcart).map(bike => Int(bike.id))
}

test "under a limit, the bikes that have stood longest go first, and ties go by their places" {
  var garage = garage_with([[13], [10, 3, 2, 11, 1], [0]])
  for load in [[13, 1], [2, 3], [10, 11]] { expect cart_away(edit garage) == load }
  expect cart_away(edit garage) == [0]
  expect cart_away(edit garage).is_empty()
}

test "an overdue bike that has to wait keeps its space and its tag, and can still be collected" {
  var garage = garage_with([[0, 1, 2]])
  last = Place { aisle: 0, space: 2 }
  waiting = garage.space(last)
  expect cart_away(edit garage) == [0, 1]
  garage.advance_to(start_of_day(1))
  expect tag_idle_bikes(edit garage, handcart) == 0
  expect garage.space(last) == waiting

  expect garage.collect(BikeId(2))
  expect cart_away(edit garage).is_empty()
}

// The numbers of the bikes in an aisle, from the corridor inward.
fn bikes_in(garage: Garage, aisle: Int) -> List<Int?> {
  garage.aisles[aisle].spaces.map(space => space.parked.map(parked => Int(parked.bike.id)))
}

test "the oldest bike is moved furthest in, and a lower space is filled before an upper one" {
  var garage = garage_with([[2], [1, 0, 3]])
  expect move_tagged_bikes(edit garage, 1) == 4
  expect bikes_in(garage, 1) == [1, 2, 0, 3]
  expect garage.aisles[0].free == RackCounts { lower: 2, upper: 1, wide: 1 }
  expect garage.aisles[1].free == RackCounts {}
  expect (garage.arrivals, garage.departures, garage.removals) == (4, 0, 0)

  // Bike 0 would have gone before bike 1, but now it stands further in.
  expect cart_away(edit garage) == [2, 1]
}

test "staff move neither an untagged bike, nor one that's in the aisle already" {
  var garage = garage_with([[10]])
  expect garage.park(Place { aisle: 0, space: 0 }, Bike { id: BikeId(0) })
  expect move_tagged_bikes(edit garage, 1) == 0
  expect bikes_in(garage, 1) == [10, none, none, none]
}

test "a bike isn't moved out of its rider's reach, and waits without holding up the others" {
  var garage = garage_with([[10, 11]])
  heavy = Bike { id: BikeId(0), rider_can_lift: false }
  expect garage.park(Place { aisle: 0, space: 0 }, heavy)
  expect garage.park(Place { aisle: 0, space: 1 }, Bike { id: BikeId(1) })
  expect tag_idle_bikes(edit garage, handcart) == 2
  expect move_tagged_bikes(edit garage, 1) == 1
  expect bikes_in(garage, 0) == [0, none, none, none]
  expect bikes_in(garage, 1) == [10, 11, 1, none]

  expect garage.collect(BikeId(10))
  expect move_tagged_bikes(edit garage, 1) == 1
  expect bikes_in(garage, 1) == [0, 11, 1, none]
}

test "a cargo bike is only moved to a wide bay" {
  var garage = garage_with([[3, 13]])
  expect move_tagged_bikes(edit garage, 1) == 0
}

test "a moved bike's notice runs out when it would have" {
  aisle = AisleLayout { name: "A", at_meters: 0, length_meters: 10, lower: 1 }
  var garage = Garage([aisle, aisle], start_of_day(0))
  expect garage.park(Place { aisle: 0, space: 0 }, Bike { id: BikeId(1) })
  garage.advance_to(start_of_day(10))
  expect tag_idle_bikes(edit garage, weekly) == 1
  garage.advance_to(start_of_day(12))
  expect move_tagged_bikes(edit garage, 1) == 1
  garage.advance_to(start_of_day(13) - 1s)
  expect remove_overdue_bikes(edit garage, weekly).is_empty()
  garage.advance_to(start_of_day(13))
  expect remove_overdue_bikes(edit garage, weekly) == [Bike { id: BikeId(1) }]
}

test "an owner collects their moved bike, and not the one that has taken its old space" {
  var garage = garage_with([[0]])
  expect move_tagged_bikes(edit garage, 1) == 1
  expect garage.park(Place { aisle: 0, space: 0 }, Bike { id: BikeId(7) })
  expect garage.collect(BikeId(0))
  expect bikes_in(garage, 0) == [7, none, none, none]
  expect bikes_in(garage, 1) == [none, none, none, none]
}
