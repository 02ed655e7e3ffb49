// One rider's hunt for a space. It goes a walk at a time, so that others can take the space that
// this rider is heading for.
import ./garage { Garage, Place }
import ./layout { Layout, corridor_time, walk_time }
import ./riders { Rider }
import ./signs { Signs }
import ./bikes { BikeId, Rack, is_in_backlog }

type Destination = corridor | space(Place) | out_of_full_aisle

pub type Search {
  pub readonly rider: Rider,
  hopeful_aisles: List<Int>,  // those that the rider hasn't ruled out
  usual_aisle: Int?,
  destination: Destination = :corridor,
  at_meters: Int = 0,  // where the destination is along the corridor
}

pub type Ending = parked(Place) | gave_up
pub type Step = walks(Duration) | ends(Ending)

// Riders know which kinds of rack each aisle has, but not what's free.
pub fn Search.new(rider: Rider, layout: Layout) -> Search {
  // A usual aisle has a space of a kind that the rider can use.
  claim if result.usual_aisle is some(usual) {
    layout.aisles.get(usual) is some(aisle)
      and any rack in Rack.all { rider.bike.can_use(rack) and aisle.racks().count(rack) > 0 }
  }

  var hopeful_aisles = List<Int>()
  for index, aisle in layout.aisles {
    if aisle.racks().has_space_for(rider.bike) { hopeful_aisles.push(index) }
  }

  Search { rider, hopeful_aisles, usual_aisle: usual_aisle(rider, layout) }
}

// A habit picks one of the spaces that the rider can use, free or not, and so that space's aisle.
fn usual_aisle(rider: Rider, layout: Layout) -> Int? {
  habit = try rider.habit
  spaces = layout.aisles.sum(aisle => aisle.racks().spaces_for(rider.bike))
  var ahead = spaces.mul_div(habit, 1 << 32, :floor) else panic("a habit is a share of less than 1")
  for index, aisle in layout.aisles {
    invariant ahead >= 0

    ahead -= aisle.racks().spaces_for(rider.bike)
    if ahead < 0 { return index }
  }

  none
}

// Call this when the rider enters the garage, and again at the end of each walk.
pub fn Search.step(edit self, edit garage: Garage, layout: Layout, signs: Signs) -> Step {
  proved require signs.show_last_refresh(garage)
  proved require not garage.holds(@rider.bike.id) and not is_in_backlog(@rider.bike.id)

  // The garage judges the fit and the reach by the rider's real bike.
  claim before Garage.park(_, _, bike) { bike == (old @rider).bike }

  // The rider reads the signs that they were given, and looks for room for that same bike.
  claim before Signs.says_full(seen, _, _, bike) { seen == signs and bike == (old @rider).bike }

  claim every id: BikeId {
    garage.holds(id)
      == ((old garage).holds(id) or (id == @rider.bike.id and result is :ends(:parked(_))))
  }

  match @destination {
    :space(place) if garage.park(place, @rider.bike) => :ends(:parked(place))
    :space(place) => @walk_aisle(garage, layout, place, garage.space(place).depth_cm)
    :out_of_full_aisle if garage.now - @rider.arrives >= @rider.patience => :ends(:gave_up)
    :out_of_full_aisle | :corridor => @walk_corridor(garage, layout, signs)
  }
}

// An aisle that's been ruled out stays so, or changing signs could send a rider to and fro forever.
fn Search.walk_corridor(edit self, garage: Garage, layout: Layout, signs: Signs) -> Step {
  if @rider.follows_signs {
    @hopeful_aisles.retain(aisle => not signs.says_full(@at_meters, aisle, @rider.bike))
  }

  aisle = @next_aisle(layout) else return :ends(:gave_up)
  opening = layout.aisles[aisle].at_meters
  if opening == @at_meters {
    return @walk_aisle(garage, layout, Place { aisle, space: 0 }, 0)
  }

  stop = signs.next_stop(@at_meters, opening)
  walk = corridor_time(@at_meters, stop)
  @destination = :corridor
  @at_meters = stop
  :walks(walk)
}

// The rider's usual aisle comes first. After that, it's the one that's the least out of the way to
// the stairs, and of those the nearest.
fn Search.next_aisle(self, layout: Layout) -> Int? {
  if @usual_aisle is some(usual) and @hopeful_aisles.has(usual) { return usual }
  @hopeful_aisles.min_by(aisle => {
    opening = layout.aisles[aisle].at_meters
    distance = (opening - @at_meters).abs()
    (distance + (opening - layout.stairs_at_meters).abs(), distance)
  })
}

// Walks on to the next suitable space, or else to the dead end and back to the corridor.
fn Search.walk_aisle(
  edit self,
  garage: Garage,
  layout: Layout,
  from: Place,
  depth_cm: Int,
) -> Step {
  if garage.aisles[from.aisle].next_space_for(@rider.bike, from.space) is some(space) {
    place = Place { ..from, space }
    @destination = :space(place)
    return :walks(walk_time(garage.space(place).depth_cm - depth_cm))
  }

  @hopeful_aisles.retain(aisle => aisle != from.aisle)
  @destination = :out_of_full_aisle
  :walks(walk_time(2 * 100 * layout.aisles[from.aisle].length_meters - depth_cm))
}

// How long it takes from the end of the search to the train's door.
pub fn Search.time_to_train(self, ending: Ending, garage: Garage, layout: Layout) -> Duration {
  match ending {
    :parked(place) => {
      space = garage.space(place)
      space.rack.parking_time + walk_time(space.depth_cm) + layout.time_to_train(@at_meters)
    }
    :gave_up => corridor_time(@at_meters, 0) + 1s * layout.street_seconds + layout.time_to_train(0)
  }
}
