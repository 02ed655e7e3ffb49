// Whose turn comes next. Turns go by time, and then by the bikes' numbers, which are the same under
// every plan.
//
// Riders who come together head for the same space, and all but one walk on to the next. A turn for
// each of them at each space would take the square of their number, so they walk on as one wave.
import ./bikes { Bike, BikeId }
import ./garage { Garage, Place }
import ./layout { walk_time }
import ./riders { Rider }
import ./search { Search }

// A search is boxed because the queues move it around a lot.
pub type Action = step(Box<Search>) | collect(BikeId)
pub data Event { at: Moment, action: Action }

trait Turn {
  moment(self) -> Moment
  bike_number(self) -> Int
}

// The order of turns. Finding a bike's number takes time, so that's only done to settle a tie.
fn is_earlier<A: Turn, B: Turn>(a: A, b: B) -> Bool {
  if a.moment() == b.moment() { a.bike_number() < b.bike_number() } else { a.moment() < b.moment() }
}

Event is Turn {
  fn moment(self) -> Moment { @at }

  fn bike_number(self) -> Int {
    match @action {
      :step(search) => Int(search.rider.bike.id)
      :collect(id) => Int(id)
    }
  }
}

// Riders who reach one space at the same moment, and whose bikes can use the same racks.
data Wave { at: Moment, place: Place, searches: Heap<Box<Search>> = Heap() }

fn is_drawn_first(a: Box<Search>, b: Box<Search>) -> Bool {
  Int(a.rider.bike.id) < Int(b.rider.bike.id)
}

fn Wave.first_bike(self) -> Bike {
  (@searches.peek() else panic("a wave has a rider")).rider.bike
}

// A wave's turn is that of its first rider.
Wave is Turn {
  fn moment(self) -> Moment { @at }
  fn bike_number(self) -> Int { Int(@first_bike().id) }
}

// A walk along an aisle, from one space to another.
data Leg { to: Place, ends: Moment }

// Where the wave goes if its space is taken and the next one is further in. In any other case its
// riders have to act one by one.
fn Wave.next_leg(self, garage: Garage) -> Leg? {
  space = try garage.aisles[@place.aisle].next_space_for(@first_bike(), @place.space)
  to = Place { ..@place, space }
  cm = garage.space(to).depth_cm - garage.space(@place).depth_cm
  if cm == 0 { none } else { Leg { to, ends: @at + walk_time(cm) } }
}

fn Wave.join(edit self, take other: Wave) {
  claim @searches.size == old @searches.size + other.searches.size
  claim every rider: Rider {
    @searches_by(rider) == (old self).searches_by(rider) + other.searches_by(rider)
  }

  if other.searches.size > @searches.size { swap(edit @searches, edit other.searches) }
  while other.searches.pop(is_drawn_first) is some(search) {
    invariant every rider: Rider {
      @searches_by(rider) + other.searches_by(rider)
        == (old self).searches_by(rider) + (old other).searches_by(rider)
    }

    @searches.push(search, is_drawn_first)
  }
}

// Sends the riders who were drawn before this bike's along the leg, as a wave of their own.
fn Wave.split_before(edit self, id: BikeId, leg: Leg) -> Wave {
  claim @searches.size + result.searches.size == old @searches.size
  claim every rider: Rider {
    @searches_by(rider) + result.searches_by(rider) == (old self).searches_by(rider)
  }

  var early = Wave { at: leg.ends, place: leg.to }
  while not @searches.is_empty() and @bike_number() < Int(id) {
    early.searches.push(@searches.pop(is_drawn_first) else never, is_drawn_first)
  }

  early
}

// A wave that has just found its space taken. It waits until the moment is over, since a rider
// whose turn falls between two of its own may still change where the later ones go.
data Beaten { wave: Wave, leg: Leg }

pub type Agenda {
  events: Heap<Event> = Heap(),
  waves: Heap<Wave> = Heap(),  // all who are heading for a space, even alone
  beaten: List<Beaten> = [],
}

spec fn Wave.searches_by(self, rider: Rider) -> Int {
  @searches.items().count(search => search.rider == rider)
}

// How many times over this rider is waiting for a turn.
pub spec fn Agenda.searches_by(self, rider: Rider) -> Int {
  @events.items().count(event => event.action is :step(search) and search.rider == rider)
    + @waves.items().sum(wave => wave.searches_by(rider))
    + @beaten.sum(beaten => beaten.wave.searches_by(rider))
}

pub spec fn Agenda.searches(self) -> Int {
  @events.items().count(event => event.action is :step(_))
    + @waves.items().sum(wave => wave.searches.size)
    + @beaten.sum(beaten => beaten.wave.searches.size)
}

// Whether its searches are just the other's and these.
spec fn Agenda.has_searches(self, other: Agenda, more: [Box<Search>]) -> Bool {
  @searches() == other.searches() + more.size and every rider: Rider {
    @searches_by(rider) == other.searches_by(rider) + more.count(search => search.rider == rider)
  }
}

spec fn Action.searches(self) -> [Box<Search>] {
  if self is :step(search) { [search] } else { [] }
}

pub spec fn Agenda.has_collection(self, at: Moment, id: BikeId) -> Bool {
  any event in @events.items() {
    event.at == at and event.action is :collect(bike) and bike == id
  }
}

pub fn Agenda.new() -> Agenda { Agenda {} }

pub fn Agenda.add(edit self, at: Moment, take action: Action) {
  claim @has_searches(old self, action.searches())
  claim every due: Moment {
    every id: BikeId {
      if @has_collection(due, id) {
        (old self).has_collection(due, id)
          or (due == at and action is :collect(bike) and bike == id)
      }
    }
  }

  match take action {
    :step(search) => if search.space_ahead() is some(place) {
      var wave = Wave { at, place }
      wave.searches.push(search, is_drawn_first)
      @add_wave(wave)
    } else {
      @events.push(Event { at, action: :step(search) }, is_earlier)
    }
    :collect(id) => @events.push(Event { at, action: :collect(id) }, is_earlier)
  }
}

fn Agenda.add_wave(edit self, take wave: Wave) {
  claim @has_searches(old self, wave.searches.items())

  if not wave.searches.is_empty() { @waves.push(wave, is_earlier) }
}

// Takes the next event, unless it's after `end`. Once this has given one, nothing but that event
// may change the garage until it's called again.
pub fn Agenda.next(edit self, garage: Garage, end: Moment?) -> Event? {
  // No search is lost or doubled, and no collection is made up or brought forward.
  claim match result {
    some(event) => (old self).has_searches(self, event.action.searches())
    none => @has_searches(old self, []) and (end is not none or @searches() == 0)
  }

  claim if result is some(event) and event.action is :collect(id) {
    (old self).has_collection(event.at, id)
  }

  claim every due: Moment {
    every id: BikeId {
      if @has_collection(due, id) { (old self).has_collection(due, id) }
    }
  }

  loop {
    invariant @has_searches(old self, [])

    match @upcoming(end) {
      :nothing => return none
      :end_of_moment => @release_beaten()
      :event => return @take_event()
      :wave => {
        wave = @waves.pop(is_earlier) else panic("a wave is next")
        leg = wave.next_leg(garage) else return @let_first_act(wave)
        @hold(wave, leg)
      }
    }
  }
}

// `end_of_moment` is what the beaten waves are waiting for.
type Upcoming = event | wave | end_of_moment | nothing

fn Agenda.upcoming(self, end: Moment?) -> Upcoming {
  (first, at) = @first_turn() else return if @beaten.is_empty() { :nothing } else { :end_of_moment }
  if @beaten.first() is some(beaten) and beaten.wave.at != at { return :end_of_moment }
  if end is some(last) and at > last { :nothing } else { first }
}

// Whether an event or a wave has the first turn, and when.
fn Agenda.first_turn(self) -> (Upcoming, Moment)? {
  wave = @waves.peek() else return @events.peek().map(event => (Upcoming.event, event.at))
  if @events.peek() is some(event) and is_earlier(event, wave) { return (:event, event.at) }
  (:wave, wave.at)
}

fn Agenda.take_event(edit self) -> Event {
  event = @events.pop(is_earlier) else panic("an event is next")
  if event.action is :collect(id) { @interrupt(id, :may_free_a_space) }
  event
}

fn Agenda.let_first_act(edit self, take wave: Wave) -> Event {
  var search = wave.searches.pop(is_drawn_first) else panic("a wave has a rider")
  search.head_for(wave.place)
  @interrupt(search.rider.bike.id, :may_take(wave.place))
  event = Event { at: wave.at, action: :step(search) }
  @add_wave(wave)
  event
}

// Waves that are beaten to the same space become one, if the same racks suit them.
fn Agenda.hold(edit self, take wave: Wave, leg: Leg) {
  claim @has_searches(old self, wave.searches.items())

  alike = @beaten.find_where(other => {
    other.wave.place == wave.place and other.wave.first_bike().uses_same_racks(wave.first_bike())
  })

  if alike is some(index) {
    @beaten[index].wave.join(wave)
  } else {
    @beaten.push(Beaten { wave, leg })
  }
}

fn Agenda.release_beaten(edit self) {
  claim @has_searches(old self, [])

  while @beaten.pop() is some(beaten) {
    invariant @has_searches(old self, [])

    Beaten { wave, leg } = take beaten
    @add_wave(Wave { at: leg.ends, place: leg.to, searches: take wave.searches })
  }
}

// What a bike's turn may do to the racks.
type RackChange = may_take(Place) | may_free_a_space

fn RackChange.could_alter(self, leg: Leg) -> Bool {
  match self {
    :may_take(place) => place == leg.to
    :may_free_a_space => true
  }
}

// This bike is about to have its turn. Where that could matter to a beaten wave, the riders who
// have had theirs go on, and the rest look again.
fn Agenda.interrupt(edit self, id: BikeId, change: RackChange) {
  claim @has_searches(old self, [])

  while @beaten.find_where(beaten => change.could_alter(beaten.leg)) is some(index) {
    var beaten = @beaten.swap_remove(index)
    @add_wave(beaten.wave.split_before(id, beaten.leg))
    @add_wave(take beaten.wave)
  }
}
