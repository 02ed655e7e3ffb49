// Bikes, the racks that they stand in, and which may go where.

// An upper rack is above a lower one, and a wide one is a bay on the floor.
pub table Rack | parking_time: Duration {
  lower        | 20s
  upper        | 40s
  wide         | 30s
}

pub type BikeId = distinct Int

// Riders' bikes are numbered upward, and the backlog's downward from -1.
pub fn is_in_backlog(id: BikeId) -> Bool { Int(id) < 0 }

// All that the garage knows of a bike. That leaves out whether its owner will ever come back.
pub data Bike { id: BikeId, is_cargo: Bool = false, rider_can_lift: Bool = true }

pub fn Bike.can_use(self, rack: Rack) -> Bool {
  // Every bike has somewhere to go.
  claim if rack == (if @is_cargo { Rack.wide } else { Rack.lower }) { result }

  // The claims about parking and signs call this function, so they wouldn't notice these slips.
  claim if rack == :upper and @rider_can_lift and not @is_cargo { result }
  claim if rack == :wide and result { @is_cargo }

  match rack {
    :lower => not @is_cargo
    :upper => not @is_cargo and @rider_can_lift
    :wide => @is_cargo  // The bays are kept for the bikes that fit nowhere else.
  }
}

pub fn Bike.uses_same_racks(self, other: Bike) -> Bool {
  Rack.all.all(rack => @can_use(rack) == other.can_use(rack))
}

// A number of spaces of each kind.
pub data RackCounts { lower: Int = 0, upper: Int = 0, wide: Int = 0 }

pub fn RackCounts.count(self, rack: Rack) -> Int {
  match rack {
    :lower => @lower
    :upper => @upper
    :wide => @wide
  }
}

pub fn RackCounts.add(edit self, rack: Rack, change: Int) {
  match rack {
    :lower => @lower += change
    :upper => @upper += change
    :wide => @wide += change
  }
}

pub fn RackCounts.has_space_for(self, bike: Bike) -> Bool {
  Rack.all.any(rack => bike.can_use(rack) and @count(rack) > 0)
}

pub fn RackCounts.spaces_for(self, bike: Bike) -> Int {
  Rack.all.sum(rack => if bike.can_use(rack) { @count(rack) } else { 0 })
}

test "upper racks are no use to a cargo bike, or to a rider who can't lift" {
  spaces = RackCounts { upper: 5 }
  expect spaces.has_space_for(Bike { id: BikeId(1) })
  expect not spaces.has_space_for(Bike { id: BikeId(1), rider_can_lift: false })
  expect not spaces.has_space_for(Bike { id: BikeId(1), is_cargo: true })
}
