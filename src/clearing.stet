// The staff's rounds. They see how long a bike has stood, but not whether its owner will be back.
import ./bikes { Bike, BikeId, Rack }
import ./calendar { one_day }
import ./garage { Aisle, Garage, Parked, Place, is_before, parked_at }
import ./layout { Amount, PositiveAmount }

pub data Rounds {
  every_days: PositiveAmount,
  tag_after_days: Amount,  // how long a bike has to have stood to get a tag
  notice_days: Amount,
  removals_per_day: PositiveAmount? = none,
  move_to: Text? = none,  // the aisle that tagged bikes are wheeled to
}

// The first round is on day 0.
pub fn Rounds.is_due(self, day: Int) -> Bool { day % @every_days == 0 }

// The day on which a bike goes that has stood for these whole days at noon on day 0.
pub fn Rounds.first_removal_day(self, days_stood: Amount = 0) -> Int {
  max(@tag_after_days - days_stood, 0).round_up(@every_days) + @notice_days
}

// Returns how many tags were given.
pub fn tag_idle_bikes(edit garage: Garage, rounds: Rounds) -> Int {
  // Each tag gives all the notice that the manager asked for.
  claim before Garage.tag(_, _, notice) { notice == 24h * rounds.notice_days }

  // No bike gets one until it has stood for as long as the manager allows.
  claim before Garage.tag(racks, place, _) {
    parked_at(racks, place) is some(parked)
      and racks.now - parked.since >= 24h * rounds.tag_after_days
  }

  claim every id: BikeId { garage.holds(id) == (old garage).holds(id) }

  var tags = 0
  for place in garage.places() {
    parked = garage.space(place).parked else continue
    if garage.now - parked.since >= one_day * rounds.tag_after_days {
      if garage.tag(place, one_day * rounds.notice_days) { tags += 1 }
    }
  }

  tags
}

spec fn is_overdue(garage: Garage, place: Place) -> Bool {
  parked_at(garage, place)?.tag is some(tag) and garage.now - tag.attached >= tag.notice
}

// Whether the first bike has stood longer, or as long and is in an earlier aisle or space.
spec fn goes_before(garage: Garage, first: Place, second: Place) -> Bool {
  one = parked_at(garage, first) else return false
  other = parked_at(garage, second) else return false
  if one.since != other.since { return one.since < other.since }
  is_before(first, second)
}

// The overdue bikes, with those that have stood longest first. Ties go by their places.
fn removal_queue(garage: Garage) -> List<Place> {
  claim every place: Place { result.has(place) == is_overdue(garage, place) }
  claim every later in 0..result.size {
    every earlier in 0..later { goes_before(garage, result[earlier], result[later]) }
  }

  overdue = garage.places().filter(place => garage.space(place).has_overdue_bike(garage.now))
  overdue.sorted_by(place => turn(garage, place))
}

// Bikes are removed, and moved, in the order of their turns.
fn turn(garage: Garage, place: Place) -> (Moment, Int, Int) {
  (parked_in(garage, place).since, place.aisle, place.space)
}

fn parked_in(garage: Garage, place: Place) -> Parked {
  garage.space(place).parked else panic("the space holds a bike")
}

// One day's removals.
pub fn remove_overdue_bikes(edit garage: Garage, rounds: Rounds) -> List<Bike> {
  claim garage.removals == (old garage).removals + result.size
  claim every id: BikeId {
    if garage.holds(id) { (old garage).holds(id) }
  }

  // Staff never go over the limit, and leave an overdue bike only when they've reached it.
  claim if rounds.removals_per_day is some(limit) { result.size <= limit }
  claim every place: Place {
    if is_overdue(garage, place) { rounds.removals_per_day == result.size }
  }

  // They never take a bike while an overdue one stays that should have gone before it.
  claim every taken: Place {
    every left: Place {
      if parked_at(garage, taken) != parked_at(old garage, taken) and is_overdue(garage, left) {
        goes_before(old garage, taken, left)
      }
    }
  }

  var queue = removal_queue(garage)
  if rounds.removals_per_day is some(limit) { queue.truncate(limit) }
  var removed = List<Bike>()
  for index, place in queue {
    invariant every other: Place {
      parked_at(garage, other)
        == if queue[..index].has(other) { none } else { parked_at(old garage, other) }
    }

    bike = garage.remove_if_overdue(place) else panic("the queue has only overdue bikes")
    removed.push(bike)
  }

  removed
}

// The tagged bikes that stand outside this aisle, in the order in which they'd be removed.
fn moving_queue(garage: Garage, aisle: Int) -> List<Place> {
  garage.places()
    .filter(place => place.aisle != aisle and garage.space(place).parked?.tag is not none)
    .sorted_by(place => turn(garage, place))
}

// The free space of each kind that's furthest into an aisle. Keeping these saves a search of the
// whole aisle for each bike.
type FarEnd { spaces: List<Int?> }

fn FarEnd.new(aisle: Aisle) -> FarEnd {
  FarEnd { spaces: Rack.all.map(rack => aisle.last_free_space(rack, aisle.spaces.size)) }
}

// Of spaces that are equally far in, this picks the kind that comes first.
fn FarEnd.space_for(self, bike: Bike, aisle: Aisle) -> Int? {
  Rack.all
    .filter_map(rack => if bike.can_use(rack) { @spaces[Int(rack)] } else { none })
    .max_by(space => aisle.spaces[space].depth_cm)
}

// Call this when a bike has taken the space that `space_for` gave.
fn FarEnd.pass(edit self, taken: Int, aisle: Aisle) {
  rack = aisle.spaces[taken].rack
  @spaces[Int(rack)] = aisle.last_free_space(rack, taken)
}

// Staff wheel tagged bikes into this aisle, and fill it from its far end. Returns how many.
pub fn move_tagged_bikes(edit garage: Garage, aisle: Int) -> Int {
  var far_end = FarEnd(garage.aisles[aisle])
  var moves = 0
  for from in moving_queue(garage, aisle) {
    space = far_end.space_for(parked_in(garage, from).bike, garage.aisles[aisle]) else continue
    garage.move_bike(from, Place { aisle, space })
    far_end.pass(space, garage.aisles[aisle])
    moves += 1
  }

  moves
}
