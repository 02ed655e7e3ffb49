import ./layout { Abandoned }

// One aisle, whose spaces are lower, lower, upper and wide, in that order.
fn small_garage() -> Garage {
  aisle = AisleLayout { name: "A", at_meters: 0, length_meters: 10, lower: 2, upper: 1, wide: 1 }
  Garage([aisle], Moment.epoch())
}

fn place(space: Int) -> Place { Place { aisle: 0, space } }
fn bike(id: Int) -> Bike { Bike { id: BikeId(id) } }

test "racks are spread along the aisle, with a lower one before the one above it" {
  expect small_garage().aisles[0].spaces.map(space => (space.rack, space.depth_cm))
    == [(:lower, 500), (:lower, 1000), (:upper, 1000), (:wide, 1000)]
}

test "a space holds one bike, which only its owner can collect" {
  var garage = small_garage()
  expect garage.park(place(0), bike(1))
  expect not garage.park(place(0), bike(2))
  expect not garage.collect(BikeId(2))
  expect garage.aisles[0].free == RackCounts { lower: 1, upper: 1, wide: 1 }
  expect garage.collect(BikeId(1))
  expect not garage.collect(BikeId(1))
  expect (garage.arrivals, garage.departures) == (1, 1)
}

test "an owner whose bike was removed doesn't take the one that now has its space" {
  var garage = small_garage()
  expect garage.park(place(0), bike(1))
  expect garage.tag(place(0), 0s)
  expect garage.remove_if_overdue(place(0)) == bike(1)
  expect garage.park(place(0), bike(2))
  expect not garage.collect(BikeId(1))
  expect garage.collect(BikeId(2))
}

test "a bike is refused a space that doesn't suit it" {
  var garage = small_garage()
  cargo = Bike { ..bike(1), is_cargo: true }
  expect not garage.park(place(each(0, 2)), cargo)
  expect not garage.park(place(2), Bike { ..bike(2), rider_can_lift: false })
  expect not garage.park(place(3), bike(3))
  expect garage.park(place(3), cargo)
}

test "the next space is the first suitable one ahead" {
  var garage = small_garage()
  expect garage.park(place(1), bike(1))
  expect garage.aisles[0].next_space_for(bike(2), 0) == 0
  expect garage.aisles[0].next_space_for(bike(2), 1) == 2
  expect garage.aisles[0].next_space_for(bike(2), each(3, 4)) is none
}

test "a bike can be removed only once its whole notice has passed" {
  var garage = small_garage()
  expect garage.park(place(0), bike(1))
  garage.advance_to(garage.now + 1000h)
  expect garage.remove_if_overdue(place(0)) is none

  expect garage.tag(place(0), 48h)
  garage.advance_to(garage.now + 48h - 1us)
  expect not garage.tag(place(0), 0s)  // A second tag changes nothing.
  expect garage.remove_if_overdue(place(0)) is none

  garage.advance_to(garage.now + 1us)
  expect garage.remove_if_overdue(place(0)) == bike(1)
  expect not garage.collect(BikeId(1))
  expect (garage.arrivals, garage.departures, garage.removals) == (1, 0, 1)
}

test "a tag leaves with its bike, and doesn't pass to the next one in that space" {
  var garage = small_garage()
  expect garage.park(place(0), bike(1))
  expect garage.tag(place(0), 48h)
  expect garage.collect(BikeId(1))
  expect garage.park(place(0), bike(2))
  garage.advance_to(garage.now + 49h)
  expect garage.remove_if_overdue(place(0)) is none
}

test "a backlog takes the spaces of each kind that are nearest the corridor" {
  abandoned = Abandoned { lower: 1, upper: 2, wide: 1, days: 3 }
  aisle = AisleLayout {
    name: "A",
    at_meters: 0,
    length_meters: 6,
    lower: 2,
    upper: 3,
    wide: 1,
    abandoned,
  }

  // The clock may start early, for the riders of a train just after midnight.
  garage = Garage([aisle, aisle], Moment.epoch() - each(0s, 5m))
  expect (garage.backlog, garage.arrivals) == (8, 0)
  for filled in garage.aisles {
    expect filled.spaces
        .filter(space => space.parked is not none)
        .map(space => (space.rack, space.depth_cm))
      == [(:upper, 200), (:lower, 300), (:upper, 400), (:wide, 600)]
    expect filled.free == RackCounts { lower: 1, upper: 1 }
  }

  for parked in garage.places().filter_map(at => garage.space(at).parked) {
    expect parked.since == Moment.epoch() - 72h and parked.tag is none
  }
}
