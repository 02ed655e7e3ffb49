// The staff's rounds. They see how long a bike has stood, but not whether its owner will be back.
import ./bikes { Bike, BikeId, Rack }
import ./calendar { one_day }
import ./garage { Aisle, Garage, Parked, Place, has_same_bikes, is_before, parked_at }
import ./layout { Amount, PositiveAmount }

pub data Rounds {
  every_days: PositiveAmount,
  tag_after_days: Amount,  // how long a bike has to have stood to get a tag
  notice_days: Amount,
  removals_per_day: PositiveAmount? = none,
  move_to: Text? = none,  // the aisle that tagged bikes are wheeled to
}

// The first round is on day 0.
pub fn Rounds.is_due(self, day: Int) -> Bool { day % @every_days == 0 }

// The day on which a bike goes that has stood for these whole days at noon on day 0.
pub fn Rounds.first_removal_day(self, days_stood: Amount = 0) -> Int {
  max(@tag_after_days - days_stood, 0).round_up(@every_days) + @notice_days
}

// Returns how many tags were given.
pub fn tag_idle_bikes(edit garage: Garage, rounds: Rounds) -> Int {
  // Each tag gives all the notice that the manager asked for.
  claim before Garage.tag(_, _, notice) { notice == 24h * rounds.notice_days }

  // No bike gets one until it has stood for as long as the manager allows.
  claim before Garage.tag(racks, place, _) {
    parked_at(racks, place) is some(parked)
      and racks.now - parked.since >= 24h * rounds.tag_after_days
  }

  claim every id: BikeId { garage.holds(id) == (old garage).holds(id) }

  var tags = 0
  for place in garage.places() {
    parked = garage.space(place).parked else continue
    if garage.now - parked.since >= one_day * rounds.tag_after_days {
      if garage.tag(place, one_day * rounds.notice_days) { tags += 1 }
    }
  }

  tags
}

spec fn is_overdue(garage: Garage, place: Place) -> Bool {
  parked_at(garage, place)?.tag is some(tag) and garage.now - tag.attached >= tag.notice
}

// Whether the first bike has stood longer, or as long and is in an earlier aisle or space.
spec fn goes_before(garage: Garage, first: Place, second: Place) -> Bool {
  one = parked_at(garage, first) else return false
  other = parked_at(garage, second) else return false
  if one.since != other.since { return one.since < other.since }
  is_before(first, second)
}

// The overdue bikes, with those that have stood longest first. Ties go by their places.
fn removal_queue(garage: Garage) -> List<Place> {
  claim every place: Place { result.has(place) == is_overdue(garage, place) }
  claim every later in 0..result.size {
    every earlier in 0..later { goes_before(garage, result[earlier], result[later]) }
  }

  overdue = garage.places().filter(place => garage.space(place).has_overdue_bike(garage.now))
  overdue.sorted_by(place => turn(garage, place))
}

// Bikes are removed, and moved, in the order of their turns.
fn turn(garage: Garage, place: Place) -> (Moment, Int, Int) {
  (parked_in(garage, place).since, place.aisle, place.space)
}

fn parked_in(garage: Garage, place: Place) -> Parked {
  garage.space(place).parked else panic("the space holds a bike")
}

// One day's removals.
pub fn remove_overdue_bikes(edit garage: Garage, rounds: Rounds) -> List<Bike> {
  claim garage.removals == (old garage).removals + result.size
  claim every id: BikeId {
    if garage.holds(id) { (old garage).holds(id) }
  }

  // Staff never go over the limit, and leave an overdue bike only when they've reached it.
  claim if rounds.removals_per_day is some(limit) { result.size <= limit }
  claim every place: Place {
    if is_overdue(garage, place) { rounds.removals_per_day == result.size }
  }

  // They never take a bike while an overdue one stays that should have gone before it.
  claim every taken: Place {
    every left: Place {
      if parked_at(garage, taken) != parked_at(old garage, taken) and is_overdue(garage, left) {
        goes_before(old garage, taken, left)
      }
    }
  }

  var queue = removal_queue(garage)
  if rounds.removals_per_day is some(limit) { queue.truncate(limit) }
  var removed = List<Bike>()
  for index, place in queue {
    invariant every other: Place {
      parked_at(garage, other)
        == if queue[..index].has(other) { none } else { parked_at(old garage, other) }
    }

    bike = garage.remove_if_overdue(place) else panic("the queue has only overdue bikes")
    removed.push(bike)
  }

  removed
}

spec fn is_to_move(garage: Garage, place: Place, aisle: Int) -> Bool {
  place.aisle != aisle and parked_at(garage, place)?.tag is not none
}

// Whether the aisle has a free space that suits the bike in this place.
spec fn has_room(garage: Garage, place: Place, aisle: Int) -> Bool {
  parked = parked_at(garage, place) else return false
  target = garage.aisles.get(aisle) else return false
  any space in target.spaces { space.parked is none and parked.bike.can_use(space.rack) }
}

// The tagged bikes that stand outside this aisle, in the order in which they'd be removed.
fn moving_queue(garage: Garage, aisle: Int) -> List<Place> {
  claim every place: Place { result.has(place) == is_to_move(garage, place, aisle) }
  claim every later in 0..result.size {
    every earlier in 0..later { goes_before(garage, result[earlier], result[later]) }
  }

  garage.places()
    .filter(place => place.aisle != aisle and garage.space(place).parked?.tag is not none)
    .sorted_by(place => turn(garage, place))
}

// The free space of each kind that's furthest into an aisle. Keeping these saves a search of the
// whole aisle for each bike.
type FarEnd { spaces: List<Int?> }

// Each space that's kept is a free one of its kind, and no other such lies beyond it.
spec fn FarEnd.describes(self, aisle: Aisle) -> Bool {
  are_free = every kind, kept in @spaces {
    if kept is some(last) {
      aisle.spaces.get(last) is some(space) and space.parked is none and Int(space.rack) == kind
    }
  }

  @spaces.size == 3 and are_free and every index, space in aisle.spaces {
    if space.parked is none { @spaces[Int(space.rack)] is some(last) and index <= last }
  }
}

fn FarEnd.new(aisle: Aisle) -> FarEnd {
  claim result.describes(aisle)

  FarEnd { spaces: Rack.all.map(rack => aisle.last_free_space(rack, aisle.spaces.size)) }
}

// Of spaces that are equally far in, this picks the kind that comes first.
fn FarEnd.space_for(self, bike: Bike, aisle: Aisle) -> Int? {
  proved require @describes(aisle)
  claim if result is some(space) { @spaces.has(space) and aisle.spaces[space].accepts(bike) }
  claim if result is none {
    every space in aisle.spaces { not space.accepts(bike) }
  }

  Rack.all
    .filter_map(rack => if bike.can_use(rack) { @spaces[Int(rack)] } else { none })
    .max_by(space => aisle.spaces[space].depth_cm)
}

// Wheels one bike to the far end of the aisle. Returns false if it finds no place there.
fn wheel_in(edit garage: Garage, from: Place, aisle: Int, edit far_end: FarEnd) -> Bool {
  proved require garage.aisles.get(aisle) is some(target) and far_end.describes(target)
  proved require is_to_move(garage, from, aisle)
  claim garage.aisles.get(aisle) is some(target) and far_end.describes(target)

  // Only tagged bikes are moved, and only into this aisle.
  claim before Garage.move_bike(racks, moved, to) {
    is_to_move(racks, moved, aisle) and to.aisle == aisle
  }

  claim result == has_room(old garage, from, aisle)
  claim has_same_bikes(garage, old garage)
  claim every other: Place {
    other.aisle == aisle
      or parked_at(garage, other)
        == if result and other == from { none } else { parked_at(old garage, other) }
  }

  claim every other: Place {
    if other.aisle != aisle and has_room(garage, other, aisle) {
      has_room(old garage, other, aisle)
    }
  }

  space = far_end.space_for(parked_in(garage, from).bike, garage.aisles[aisle]) else return false
  garage.move_bike(from, Place { aisle, space })
  rack = garage.aisles[aisle].spaces[space].rack
  far_end.spaces[Int(rack)] = garage.aisles[aisle].last_free_space(rack, space)
  true
}

// Staff wheel tagged bikes into this aisle, and fill it from its far end. Returns how many.
pub fn move_tagged_bikes(edit garage: Garage, aisle: Int) -> Int {
  claim has_same_bikes(garage, old garage)

  // A bike is left behind only if no free space there suits it.
  claim every left: Place {
    if is_to_move(garage, left, aisle) { not has_room(garage, left, aisle) }
  }

  // It never loses a space to one that should have come after it.
  claim before wheel_in(racks, from, target, _) {
    target == aisle and every left: Place {
      if is_to_move(racks, left, aisle) and goes_before(racks, left, from) {
        not has_room(racks, left, aisle)
      }
    }
  }

  queue = moving_queue(garage, aisle)
  var far_end = FarEnd(garage.aisles[aisle])
  var moves = 0
  for index, from in queue {
    // The bikes whose turn is still to come haven't been touched.
    invariant every place in queue[index..] {
      parked_at(garage, place) == parked_at(old garage, place)
    }

    // The aisle only gets fuller, so a bike that found no place still has none.
    invariant every left: Place {
      if is_to_move(garage, left, aisle) {
        parked_at(garage, left) == parked_at(old garage, left)
          and (queue[index..].has(left) or not has_room(garage, left, aisle))
      }
    }

    if wheel_in(edit garage, from, aisle, edit far_end) { moves += 1 }
  }

  moves
}
