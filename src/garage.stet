// Which bike stands in which space. Only this module can change that, so its claims hold whatever
// riders and staff try.
import ./bikes { Bike, BikeId, Rack, RackCounts, is_in_backlog }
import ./calendar { start_of_day }
import ./layout { AisleLayout }

pub data Tag { attached: Moment, notice: Duration }
pub data Parked { bike: Bike, since: Moment, tag: Tag? = none }
pub data Space { rack: Rack, depth_cm: Int, parked: Parked? = none }
pub data Place { aisle: Int, space: Int }  // Aisles are numbered as on the `Floor`.

pub fn Space.has_overdue_bike(self, now: Moment) -> Bool {
  @parked?.tag is some(tag) and now - tag.attached >= tag.notice
}

pub type Aisle {
  pub readonly spaces: List<Space>,  // from the corridor to the dead end
  pub readonly free: RackCounts,
}
  // The counts that feed the signs are those of the racks themselves.
  claim @free.lower == count_free(@spaces, :lower)
  claim @free.upper == count_free(@spaces, :upper)
  claim @free.wide == count_free(@spaces, :wide)
  claim every space in @spaces { is_safely_used(space) }

// How the aisles were left when the clock moved on from a moment.
pub data Snapshot { taken: Moment, aisles: List<Aisle> }

pub type Garage {
  pub readonly aisles: List<Aisle>,
  pub readonly now: Moment,
  pub readonly backlog: Int = 0,  // the bikes that it began with
  pub readonly arrivals: Int = 0,
  pub readonly departures: Int = 0,
  pub readonly removals: Int = 0,
  pub readonly past: ProofOnly<List<Snapshot>>,
  whereabouts: Map<BikeId, Place> = Map(),  // of riders' bikes. Nobody looks for the backlog's.
}
  claim @aisles.sum(aisle => count_bikes(aisle.spaces))
    == @backlog + @arrivals - @departures - @removals
  claim every pub method { @backlog == old @backlog }

  // A bike stands in one space at most.
  claim every place: Place {
    every other: Place {
      if id_at(self, place) is some(id) and id_at(self, other) == id { other == place }
    }
  }

  // Each rider's bike can be found where it stands.
  claim every id, place in @whereabouts { id_at(self, place) == id and not is_in_backlog(id) }
  claim every place: Place {
    if id_at(self, place) is some(id) and not is_in_backlog(id) { @whereabouts.get(id) == place }
  }

  // Unless its owner collects it, a bike stays where it is until its notice has run out. Only the
  // simulation knows when an owner is back, so the claim about that is on
  // `Simulation.run_next_event`. These three claims go space by space, so they leave out
  // `move_bike`, whose own claims say that the bike arrives just as it left.
  claim every pub method except [collect, move_bike] {
    every place: Place {
      keeps_notice(parked_at(old self, place), parked_at(self, place), @now)
    }
  }

  claim every pub method except [move_bike] {
    every place: Place {
      is_tag_honest(parked_at(old self, place), parked_at(self, place), @now)
    }
  }

  // Only `tag` gives a bike a tag, so the claims about its callers cover every notice. Nothing else
  // changes a bike that stays in its space.
  claim every pub method except [tag, move_bike] {
    every place: Place {
      is_left_alone(parked_at(old self, place), parked_at(self, place))
    }
  }

  claim @past.last() is some(latest) and latest.taken <= @now

  // The past is never rewritten, and the time that passes is added to it with the racks as they
  // stood.
  claim every pub method {
    every moment: Moment {
      if moment <= @now {
        aisles_at(@past, moment)
          == if moment <= old @now { aisles_at(old @past, moment) } else { old @aisles }
      }
    }
  }

// The aisles as they were when the clock reached this moment, before anything happened at it.
pub spec fn aisles_at(past: [Snapshot], moment: Moment) -> [Aisle] {
  latest = past.last() else return []
  if latest.taken < moment or past.size == 1 { return latest.aisles }
  aisles_at(past[..past.size - 1], moment)
}

spec fn keeps_notice(before: Parked?, after: Parked?, now: Moment) -> Bool {
  parked = before else return true
  after?.bike == parked.bike or (parked.tag is some(tag) and now - tag.attached >= tag.notice)
}

// A tag is never backdated, taken off its bike, or swapped for one with a shorter notice.
spec fn is_tag_honest(before: Parked?, after: Parked?, now: Moment) -> Bool {
  parked = after else return true
  if before?.tag is some(earlier) { return parked.tag == earlier }
  tag = parked.tag else return true
  tag.attached == now
}

spec fn is_left_alone(before: Parked?, after: Parked?) -> Bool {
  parked = after else return true
  if before is none { parked.tag is none } else { before == parked }
}

spec fn count_free(spaces: [Space], rack: Rack) -> Int {
  spaces.count(space => space.rack == rack and space.parked is none)
}

spec fn count_bikes(spaces: [Space]) -> Int { spaces.count(space => space.parked is not none) }

// No cargo bike is jammed into a narrow rack, and no bike is above its rider's reach. This doesn't
// call `can_use`, so that it would catch a slip there.
spec fn is_safely_used(space: Space) -> Bool {
  parked = space.parked else return true
  fits = space.rack == :wide or not parked.bike.is_cargo
  fits and (space.rack != :upper or parked.bike.rider_can_lift)
}

// Each bike is numbered as one of the backlog, has no tag, and has stood for its aisle's days.
pub spec fn has_only_backlog(garage: Garage, layouts: [AisleLayout]) -> Bool {
  garage.backlog >= 0 and every place: Place {
    if parked_at(garage, place) is some(parked) {
      -garage.backlog <= Int(parked.bike.id) < 0
        and parked.tag is none
        and layouts.get(place.aisle) is some(layout)
        and Moment.epoch() - parked.since == 24h * layout.abandoned.days
    }
  }
}

// Each kind of rack is spread evenly along the aisle.
fn Aisle.new(layout: AisleLayout) -> Aisle {
  claim count_bikes(result.spaces) == 0
  claim every space in result.spaces { space.parked is none }

  var racks = List<(Int, Rack)>()
  for rack in Rack.all {
    count = layout.racks().count(rack)
    for number in 1..=count {
      racks.push((layout.length_meters * 100 * number / count, rack))
    }
  }

  racks.sort_by(((depth_cm, _)) => depth_cm)
  spaces = racks.map(((depth_cm, rack)) => Space { rack, depth_cm })
  free = RackCounts {
    lower: spaces.count(space => space.rack == :lower),
    upper: spaces.count(space => space.rack == :upper),
    wide: spaces.count(space => space.rack == :wide),
  }

  Aisle { spaces, free }
}

// Finds the first space at or beyond `from` that's free and suits the bike.
pub fn Aisle.next_space_for(self, bike: Bike, from: Int) -> Int? {
  if not @free.has_space_for(bike) { return none }
  from + try @spaces[from..].find_where(space => space.accepts(bike))
}

// Finds the last space short of `end` that's free and of this kind.
pub fn Aisle.last_free_space(self, rack: Rack, end: Int) -> Int? {
  @spaces[..end].find_last_where(space => space.rack == rack and space.parked is none)
}

pub fn Space.accepts(self, bike: Bike) -> Bool { @parked is none and bike.can_use(@rack) }

fn Aisle.put(edit self, index: Int, parked: Parked?) {
  proved require 0 <= index < @spaces.size
  proved require is_safely_used(Space { ..@spaces[index], parked })

  rack = @spaces[index].rack
  if @spaces[index].parked is none { @free.add(rack, -1) }
  if parked is none { @free.add(rack, 1) }
  @spaces[index].parked = parked
}

// Each aisle needs the spaces for its abandoned bikes.
pub fn Garage.new(aisles: [AisleLayout], now: Moment) -> Garage {
  claim every moment: Moment { aisles_at(result.past, moment) == result.aisles }

  // It holds as many bikes as the layout gives, and no rider's.
  claim result.backlog
    == aisles.sum(aisle => aisle.abandoned.lower + aisle.abandoned.upper + aisle.abandoned.wide)
  claim result.arrivals == 0 and result.departures == 0 and result.removals == 0
  claim has_only_backlog(result, aisles)

  empty = aisles.map(layout => Aisle(layout))
  var garage = Garage {
    aisles: empty,
    now,
    past: proof_only([Snapshot { taken: now, aisles: [] }]),
  }

  for aisle in 0..aisles.size {
    for rack in Rack.all { garage.add_backlog(aisles, aisle, rack) }
  }

  garage.past = proof_only([Snapshot { taken: now, aisles: garage.aisles }])
  garage
}

// Fills the aisle's spaces of this kind from the corridor inward.
fn Garage.add_backlog(edit self, layouts: [AisleLayout], aisle: Int, rack: Rack) {
  proved require has_only_backlog(self, layouts)
  claim has_only_backlog(self, layouts)
  claim @backlog == old @backlog + layouts[aisle].abandoned.racks().count(rack)

  abandoned = layouts[aisle].abandoned
  var space = 0
  for added in 0..abandoned.racks().count(rack) {
    invariant @backlog == old @backlog + added
    invariant has_only_backlog(self, layouts)
    invariant @aisles.sum(each => count_bikes(each.spaces))
      == @backlog + @arrivals - @departures - @removals

    bike = Bike { id: BikeId(-1 - @backlog), is_cargo: rack == :wide }
    ahead =
      @aisles[aisle].spaces[space..].find_where(next => next.rack == rack and next.parked is none)
    space += ahead else panic("the study was checked for room")
    @aisles[aisle].put(space, Parked { bike, since: start_of_day(-abandoned.days) })
    @backlog += 1
  }
}

pub fn Garage.advance_to(edit self, now: Moment) {
  require now >= @now

  @past = proof_only(@past + [Snapshot { taken: @now, aisles: @aisles }])
  @now = now
}

pub fn Garage.space(self, place: Place) -> Space { @aisles[place.aisle].spaces[place.space] }

pub fn Garage.places(self) -> List<Place> {
  // Each space is listed once.
  claim lists_spaces_before(self, result, Place { aisle: @aisles.size, space: 0 })

  var places = List<Place>()
  for aisle in 0..@aisles.size {
    invariant lists_spaces_before(self, places, Place { aisle, space: 0 })

    for space in 0..@aisles[aisle].spaces.size {
      invariant lists_spaces_before(self, places, Place { aisle, space })

      places.push(Place { aisle, space })
    }
  }

  places
}

spec fn lists_spaces_before(garage: Garage, places: [Place], end: Place) -> Bool {
  has_each = every place: Place {
    places.has(place)
      == (garage.aisles.get(place.aisle) is some(aisle)
        and 0 <= place.space < aisle.spaces.size
        and is_before(place, end))
  }

  has_each and every later in 0..places.size {
    every earlier in 0..later { is_before(places[earlier], places[later]) }
  }
}

pub spec fn is_before(place: Place, other: Place) -> Bool {
  place.aisle < other.aisle or (place.aisle == other.aisle and place.space < other.space)
}

pub spec fn parked_at(garage: Garage, place: Place) -> Parked? {
  aisle = try garage.aisles.get(place.aisle)
  (try aisle.spaces.get(place.space)).parked
}

spec fn id_at(garage: Garage, place: Place) -> BikeId? { parked_at(garage, place)?.bike.id }

pub spec fn Garage.holds(self, id: BikeId) -> Bool {
  any place: Place { id_at(self, place) == id }
}

// No bike has come or gone, and none was counted as if it had.
pub spec fn has_same_bikes(garage: Garage, before: Garage) -> Bool {
  garage.arrivals == before.arrivals
    and garage.departures == before.departures
    and garage.removals == before.removals
    and every id: BikeId { garage.holds(id) == before.holds(id) }
}

// Returns false if the space is taken or doesn't suit the bike.
pub fn Garage.park(edit self, place: Place, bike: Bike) -> Bool {
  proved require not @holds(bike.id) and not is_in_backlog(bike.id)
  claim result == (parked_at(old self, place) is none and bike.can_use(@space(place).rack))
  claim @arrivals == old @arrivals + if result { 1 } else { 0 }
  claim if result { parked_at(self, place) == Parked { bike, since: @now } }
  claim every other: Place {
    (result and other == place) or parked_at(self, other) == parked_at(old self, other)
  }

  if not @space(place).accepts(bike) { return false }
  @aisles[place.aisle].put(place.space, Parked { bike, since: @now })
  @whereabouts[bike.id] = place
  @arrivals += 1
  true
}

// An owner comes for their bike, wherever it stands. Returns false if it's no longer in the garage.
pub fn Garage.collect(edit self, id: BikeId) -> Bool {
  proved require not is_in_backlog(id)
  claim result == (old self).holds(id)
  claim @departures == old @departures + if result { 1 } else { 0 }
  claim every place: Place {
    parked_at(self, place)
      == if id_at(old self, place) == id { none } else { parked_at(old self, place) }
  }

  place = @whereabouts.swap_remove(id) else return false
  @aisles[place.aisle].put(place.space, none)
  @departures += 1
  true
}

// Staff tag the bike in this space, unless it has a tag already. Returns whether they did.
pub fn Garage.tag(edit self, place: Place, notice: Duration) -> Bool {
  claim result == (parked_at(old self, place) is some(parked) and parked.tag is none)
  claim if parked_at(old self, place) is some(parked) and parked.tag is none {
    parked_at(self, place)?.tag == Tag { attached: @now, notice }
  }

  // A tag doesn't cost a bike its turn to be removed.
  claim parked_at(self, place)?.since == parked_at(old self, place)?.since
  claim every other: Place {
    other == place or parked_at(self, other) == parked_at(old self, other)
  }

  parked = @space(place).parked else return false
  if parked.tag is not none { return false }
  @aisles[place.aisle].put(place.space, Parked { ..parked, tag: Tag { attached: @now, notice } })
  true
}

// Staff wheel a bike to a free space that suits it.
pub fn Garage.move_bike(edit self, from: Place, to: Place) {
  proved require parked_at(self, from) is some(parked)
    and @aisles.get(to.aisle) is some(aisle)
    and aisle.spaces.get(to.space) is some(space)
    and space.accepts(parked.bike)

  // It keeps its tag and the time that it has stood, and no other bike is touched.
  claim parked_at(old self, to) is none and parked_at(self, from) is none
  claim parked_at(self, to) == parked_at(old self, from)
  claim every other: Place {
    other == from or other == to or parked_at(self, other) == parked_at(old self, other)
  }

  claim has_same_bikes(self, old self)

  moved = @space(from).parked else panic("the space holds a bike")
  @aisles[from.aisle].put(from.space, none)
  @aisles[to.aisle].put(to.space, moved)
  if not is_in_backlog(moved.bike.id) { @whereabouts[moved.bike.id] = to }
}

// Staff take away the bike in this space if its notice has run out. Returns the bike that they
// took.
pub fn Garage.remove_if_overdue(edit self, place: Place) -> Bike? {
  claim (result is not none)
    == (parked_at(old self, place)?.tag is some(tag) and @now - tag.attached >= tag.notice)
  claim @removals == old @removals + if result is none { 0 } else { 1 }
  claim if result is some(bike) {
    parked_at(old self, place)?.bike == bike and parked_at(self, place) is none
  }

  claim every other: Place {
    (result is not none and other == place) or parked_at(self, other) == parked_at(old self, other)
  }

  parked = try @space(place).parked
  if not @space(place).has_overdue_bike(@now) { return none }
  @aisles[place.aisle].put(place.space, none)
  _ = @whereabouts.swap_remove(parked.bike.id)
  @removals += 1
  parked.bike
}
