// One rider's hunt for a space. It goes a walk at a time, so that others can take the space that
// this rider is heading for.
import bitset { BitSet }
import ./floor { Floor }
import ./garage { Garage, Place }
import ./layout { corridor_time, walk_time }
import ./riders { Rider }
import ./signs { Signs }
import ./bikes { BikeId, Rack, is_in_backlog }

type Destination = corridor | space(Place) | out_of_full_aisle

pub type Search {
  pub readonly rider: Rider,
  hopeful_aisles: BitSet,  // those that the rider hasn't ruled out
  usual_aisle: Int?,
  destination: Destination = :corridor,
  at_meters: Int = 0,  // where the destination is along the corridor
}

pub type Ending = parked(Place) | gave_up
pub type Step = walks(Duration) | ends(Ending)

// Riders know which kinds of rack each aisle has, but not what's free.
pub fn Search.new(rider: Rider, floor: Floor) -> Search {
  // A usual aisle has a space of a kind that the rider can use.
  claim if result.usual_aisle is some(usual) {
    floor.aisles.get(usual) is some(aisle)
      and any rack in Rack.all { rider.bike.can_use(rack) and aisle.racks().count(rack) > 0 }
  }

  var hopeful_aisles = BitSet()
  for index, aisle in floor.aisles {
    if aisle.racks().has_space_for(rider.bike) { hopeful_aisles.add(index) }
  }

  Search { rider, hopeful_aisles, usual_aisle: usual_aisle(rider, floor) }
}

// A habit picks one of the spaces that the rider can use, free or not, and so that space's aisle.
fn usual_aisle(rider: Rider, floor: Floor) -> Int? {
  habit = try rider.habit
  spaces = floor.aisles.sum(aisle => aisle.racks().spaces_for(rider.bike))
  var ahead = spaces.mul_div(habit, 1 << 32, :floor) else panic("a habit is a share of less than 1")
  for index, aisle in floor.aisles {
    invariant ahead >= 0

    ahead -= aisle.racks().spaces_for(rider.bike)
    if ahead < 0 { return index }
  }

  none
}

pub fn Search.space_ahead(self) -> Place? {
  if @destination is :space(place) { place } else { none }
}

// The rider has walked on with others, and this is the space that they've come to.
pub fn Search.head_for(edit self, place: Place) { @destination = :space(place) }

// Call this when the rider enters the garage, and again at the end of each walk.
pub fn Search.step(edit self, edit garage: Garage, floor: Floor, signs: Signs) -> Step {
  proved require signs.show_last_refresh(garage)
  proved require not garage.holds(@rider.bike.id) and not is_in_backlog(@rider.bike.id)

  // The garage judges the fit and the reach by the rider's real bike.
  claim before Garage.park(_, _, bike) { bike == (old @rider).bike }

  // The rider reads the signs that they were given, and looks for room for that same bike.
  claim before Signs.full_aisles(seen, _, bike) { seen == signs and bike == (old @rider).bike }

  claim every id: BikeId {
    garage.holds(id)
      == ((old garage).holds(id) or (id == @rider.bike.id and result is :ends(:parked(_))))
  }

  match @destination {
    :space(place) if garage.park(place, @rider.bike) => :ends(:parked(place))
    :space(place) => @walk_aisle(garage, floor, place, garage.space(place).depth_cm)
    :out_of_full_aisle if garage.now - @rider.arrives >= @rider.patience => :ends(:gave_up)
    :out_of_full_aisle | :corridor => @act_in_corridor(garage, floor, signs)
  }
}

fn Search.act_in_corridor(edit self, garage: Garage, floor: Floor, signs: Signs) -> Step {
  @destination = :corridor
  @read_signs(signs)
  aisle = @next_aisle(floor) else return :ends(:gave_up)
  if floor.aisles[aisle].at_meters == @at_meters {
    @walk_aisle(garage, floor, Place { aisle, space: 0 }, 0)
  } else {
    :walks(@walk_corridor(aisle, garage.now, floor, signs))
  }
}

// An aisle that's been ruled out stays so, or changing signs could send a rider to and fro forever.
fn Search.read_signs(edit self, signs: Signs) {
  if @rider.follows_signs {
    @hopeful_aisles.remove_all(signs.full_aisles(@at_meters, @rider.bike))
  }
}

// Sets off for an aisle, and returns how long it is until the rider needs another turn.
//
// A turn at each sign would be slow. Nobody can change what the signs say before their next
// refresh, so until then the rider reads them ahead of the garage's clock. Entering an aisle and
// giving up both depend on the racks as they are by then, so either one ends the walk and waits for
// that turn.
fn Search.walk_corridor(
  edit self,
  toward: Int,
  start: Moment,
  floor: Floor,
  signs: Signs,
) -> Duration {
  var aisle = toward, now = start
  while floor.aisles[aisle].at_meters != @at_meters {
    now += @walk_to_next_stop(floor.aisles[aisle].at_meters, now, signs)
    if signs.last_refresh(now) > start { break }

    // What the rider reads is from the last refresh before they get here.
    prove signs.last_refresh(now) == signs.last_refresh(start)

    @read_signs(signs)
    aisle = @next_aisle(floor) else break
  }

  now - start
}

// An aisle stays the best one as the rider nears it, so only a sign can stop them short of it.
fn Search.walk_to_next_stop(edit self, opening: Int, now: Moment, signs: Signs) -> Duration {
  from = @at_meters
  @at_meters = if @rider.follows_signs {
    signs.next_stop(from, opening, now, @hopeful_aisles, @rider.bike)
  } else {
    opening
  }

  corridor_time(from, @at_meters)
}

// The rider's usual aisle comes first. After that, it's the one that's the least out of the way to
// the stairs, and of those the nearest.
fn Search.next_aisle(self, floor: Floor) -> Int? {
  if @usual_aisle is some(usual) and @hopeful_aisles.has(usual) { return usual }

  // An aisle is never less out of the way than a nearer one on the same side of the rider.
  here = floor.first_aisle_from(@at_meters)
  ahead = @hopeful_aisles.first_from(here)
  behind = @nearest_behind(here, floor) else return ahead
  [behind, ahead else return behind].min_by(aisle => {
    opening = floor.aisles[aisle].at_meters
    distance = (opening - @at_meters).abs()
    (distance + (opening - floor.stairs_at_meters).abs(), distance)
  })
}

// The hopeful aisle short of this one that's furthest in. Of several, it's the first.
fn Search.nearest_behind(self, end: Int, floor: Floor) -> Int? {
  lowest = try @hopeful_aisles.first_from(0)
  for aisle in reverse lowest..end {
    if @hopeful_aisles.has(aisle) {
      return @hopeful_aisles.first_from(floor.first_aisle_from(floor.aisles[aisle].at_meters))
    }
  }

  none
}

// Walks on to the next suitable space, or else to the dead end and back to the corridor.
fn Search.walk_aisle(edit self, garage: Garage, floor: Floor, from: Place, depth_cm: Int) -> Step {
  if garage.aisles[from.aisle].next_space_for(@rider.bike, from.space) is some(space) {
    place = Place { ..from, space }
    @destination = :space(place)
    return :walks(walk_time(garage.space(place).depth_cm - depth_cm))
  }

  @hopeful_aisles.remove(from.aisle)
  @destination = :out_of_full_aisle
  :walks(walk_time(2 * 100 * floor.aisles[from.aisle].length_meters - depth_cm))
}

// How long it takes from the end of the search to the train's door.
pub fn Search.time_to_train(self, ending: Ending, garage: Garage, floor: Floor) -> Duration {
  match ending {
    :parked(place) => {
      space = garage.space(place)
      space.rack.parking_time + walk_time(space.depth_cm) + floor.time_to_train(@at_meters)
    }
    :gave_up => corridor_time(@at_meters, 0) + 1s * floor.street_seconds + floor.time_to_train(0)
  }
}
