// A slow, plain version of one run, written from NOTES.md, for tests to compare the program with.
// It gets its riders from the real Crowd. Keep it from calling any other code of the program's, or
// one slip would change both.
import ./bikes { Rack }
import ./clearing { Rounds }
import ./layout { Layout }
import ./riders { Crowd, Rider }
import ./signs { Signage }
import ./study { Plan, Study }

pub data Visit { month: Int, seconds: Int, missed_train: Bool, gave_up: Bool, despite_room: Bool }
pub data Tagging { month: Int }
pub data Move { month: Int }
pub data Removal { month: Int, day: Int, owner_came_back: Bool, is_backlog: Bool }
pub type Use = free | in_use | abandoned
pub data Counted { month: Int, aisle: Int, rack: Rack, use: Use }

// A bike that's still there as staff finish on a month's last day.
pub data Remaining { month: Int, is_overdue: Bool, is_backlog: Bool }

// All that happened in a run, with nothing added up.
pub data Diary {
  visits: List<Visit> = [],
  taggings: List<Tagging> = [],
  moves: List<Move> = [],
  removals: List<Removal> = [],
  counted: List<Counted> = [],
  remaining: List<Remaining> = [],
}

// A bike's time in one spot. A bike of the backlog has no rider.
data Stay {
  rider: Rider?,
  from: Moment,  // when it was first parked, even if that was elsewhere
  wheeled_in: Moment? = none,
  until: Moment? = none,
  tagged: Moment? = none,
}

data Spot { aisle: Int, rack: Rack, depth_cm: Int, stays: List<Stay> = [] }

fn Stay.is_abandoned(self) -> Bool { @rider?.returns is none }

fn Spot.stay(self) -> Stay? {
  stay = try @stays.last()
  if stay.until is none { stay } else { none }
}

// A refresh comes before anything else that happens at its moment, but never before the backlog.
fn Spot.was_free(self, refresh: Moment) -> Bool {
  not @stays.any(stay => {
    had_come = match stay.wheeled_in {
      some(moved) => moved < refresh
      none => stay.rider is none or stay.from < refresh
    }

    had_come and (stay.until else refresh) >= refresh
  })
}

fn Spot.suits(self, rider: Rider) -> Bool {
  if rider.bike.is_cargo { return @rack == :wide }
  @rack == :lower or (@rack == :upper and rider.bike.rider_can_lift)
}

fn Spot.kind(self) -> Int {
  [Rack.lower, Rack.upper, Rack.wide].find(@rack) else panic("there are three kinds")
}

fn Spot.is_open_to(self, rider: Rider) -> Bool { @suits(rider) and @stay() is none }
fn Spot.end_stay(edit self, now: Moment) { @stays[@stays.size - 1].until = now }

type Doing = in_corridor | nearing_spot(Int) | leaving_aisle | traveling

data Person {
  rider: Rider,
  due: Moment,
  doing: Doing = :in_corridor,
  at_meters: Int = 0,
  ruled_out: List<Int> = [],
}

data Model {
  layout: Layout,
  signage: Signage,
  spots: List<Spot>,
  people: List<Person> = [],
  diary: Diary = Diary {},
}

// Every rider has to arrive less than a day before their train.
pub fn play(study: Study, plan: Plan, months: Int, seed: Int, run: Int) -> Diary {
  var crowd = Crowd(study.riders, study.trains, seed, run)

  // Aisles are numbered from the entrance, and then by the code points of their names.
  aisles = study.garage.aisles.sorted_by(
    aisle => (aisle.at_meters, aisle.name.char_list().map(char => Int(char)))
  )
  layout = Layout { ..study.garage, aisles }
  var model = Model { layout, signage: plan.signage, spots: spots_of(layout) }
  model.admit(crowd.draw_day(0))
  for day in 0..28 * months {
    noon = Moment.epoch() + 24h * day + 12h
    if day + 1 < 28 * months { model.admit(crowd.draw_day(day + 1)) }
    model.play_until(noon)
    is_last_friday = day % 7 == 4 and (day + 7) / 28 > day / 28
    if is_last_friday { model.count_racks(day / 28) }
    if plan.rounds is some(rounds) { model.clear(rounds, day, noon) }
    if day % 28 == 27 { model.note_remaining(plan.rounds, day / 28, noon) }
    model.play_until(noon + 12h)
  }

  model.diary
}

// Plays just these riders, with no signs or staff, and counts the racks once they're all done. The
// aisles have to be in order.
pub fn play_riders(layout: Layout, riders: [Rider]) -> Diary {
  var model = Model { layout, signage: Signage { positions: [] }, spots: spots_of(layout) }
  model.admit(riders)
  model.play_until(Moment.epoch() + 24h)
  model.count_racks(0)
  model.diary
}

fn spots_of(layout: Layout) -> List<Spot> {
  var spots = List<Spot>()
  for aisle, shape in layout.aisles {
    for (rack, count, abandoned) in [
      (Rack.lower, shape.lower, shape.abandoned.lower),
      (Rack.upper, shape.upper, shape.abandoned.upper),
      (Rack.wide, shape.wide, shape.abandoned.wide),
    ] {
      for number in 1..=count {
        var spot = Spot { aisle, rack, depth_cm: 100 * shape.length_meters * number / count }
        if number <= abandoned {
          spot.stays.push(Stay { rider: none, from: Moment.epoch() - 24h * shape.abandoned.days })
        }

        spots.push(spot)
      }
    }
  }

  spots.sorted_by(spot => (spot.aisle, spot.depth_cm))
}

fn walk(cm: Int) -> Duration { 1s * cm.abs() / 125 }

fn Model.admit(edit self, riders: [Rider]) {
  for rider in riders { @people.push(Person { rider, due: rider.arrives }) }
}

fn Model.play_until(edit self, end: Moment) {
  while @people.find_min_by(person => (person.due, Int(person.rider.bike.id))) is some(next) {
    if @people[next].due > end { return }
    @act(@people.remove(next))
  }
}

fn Model.act(edit self, person: Person) {
  rider = person.rider
  match person.doing {
    :leaving_aisle if person.due >= rider.arrives + rider.patience => @give_up(person)
    :leaving_aisle | :in_corridor => @choose_aisle(person)
    :nearing_spot(at) if @spots[at].stay() is none => @park(person, at)
    :nearing_spot(at) => @go_down(person, @spots[at].aisle, at, @spots[at].depth_cm)
    :traveling => if @spots.find_where(spot => spot.stay()?.rider == rider) is some(at) {
      @spots[at].end_stay(person.due)
    }
  }
}

fn Model.reads_full(self, person: Person, aisle: Int) -> Bool {
  name = @layout.aisles[aisle].name
  ms = person.due.ms()
  refresh = Moment.from_ms(ms - ms.floor_mod(1000 * @signage.refresh_seconds))
  signs_here = @signage.positions.filter(sign => sign.at_meters == person.at_meters)
  person.rider.follows_signs
    and signs_here.any(sign => (sign.shows else [name]).has(name))
    and not @spots.any(
      spot => spot.aisle == aisle and spot.suits(person.rider) and spot.was_free(refresh)
    )
}

fn Model.choose_aisle(edit self, take person: Person) {
  aisle_of_each_spot =
    @spots.filter_map(spot => if spot.suits(person.rider) { spot.aisle } else { none })
  var suitable = copy aisle_of_each_spot
  suitable.dedup()
  shown_full = suitable.filter(aisle => @reads_full(person, aisle))
  person.ruled_out.extend(shown_full)
  left = suitable.filter(aisle => not person.ruled_out.has(aisle))
  if left.is_empty() { return @give_up(person) }

  here = person.at_meters

  // A habit picks any one of the spots that suit the rider, and so its aisle.
  usual = person.rider.habit.map(
    habit => aisle_of_each_spot[Int(habit) * aisle_of_each_spot.size / (1 << 32)]
  )
  chosen = left.sorted_by(aisle => {
    at = @layout.aisles[aisle].at_meters
    (usual != aisle, (at - here).abs() + (at - @layout.stairs_at_meters).abs(), (at - here).abs())
  })[0]

  opening = @layout.aisles[chosen].at_meters
  if opening == here { return @go_down(person, chosen, 0, 0) }
  loop {
    person.at_meters += (opening - here).sign()
    person.due += walk(100)
    is_at_sign = @signage.positions.any(sign => sign.at_meters == person.at_meters)
    if is_at_sign or person.at_meters == opening { break }
  }

  @people.push(Person { ..person, doing: :in_corridor })
}

fn Model.go_down(edit self, person: Person, aisle: Int, first_spot: Int, depth_cm: Int) {
  for at in first_spot..@spots.size {
    if @spots[at].aisle == aisle and @spots[at].is_open_to(person.rider) {
      due = person.due + walk(@spots[at].depth_cm - depth_cm)
      return @people.push(Person { ..person, due, doing: :nearing_spot(at) })
    }
  }

  length_cm = 100 * @layout.aisles[aisle].length_meters
  due = person.due + walk(length_cm - depth_cm) + walk(length_cm)
  @people.push(Person {
    ..person,
    due,
    doing: :leaving_aisle,
    ruled_out: person.ruled_out + [aisle],
  })
}

fn Model.park(edit self, person: Person, at: Int) {
  @spots[at].stays.push(Stay { rider: person.rider, from: person.due })
  parking = match @spots[at].rack {
    :lower => 20s
    :upper => 40s
    :wide => 30s
  }

  on_platform = person.due + parking + walk(@spots[at].depth_cm) + @to_platform(person.at_meters)
  @note_visit(person, on_platform, gave_up: false)
  if person.rider.returns is some(returns) {
    @people.push(Person { ..person, due: max(returns, on_platform), doing: :traveling })
  }
}

fn Model.give_up(edit self, person: Person) {
  back_inside = person.due + walk(100 * person.at_meters) + 1s * @layout.street_seconds
  @note_visit(person, back_inside + @to_platform(0), gave_up: true)
}

fn Model.to_platform(self, from_meters: Int) -> Duration {
  walk(100 * (from_meters - @layout.stairs_at_meters)) + 1s * @layout.platform_seconds
}

fn Model.note_visit(edit self, person: Person, on_platform: Moment, gave_up: Bool) {
  rider = person.rider
  @diary.visits.push(Visit {
    month: (rider.train_leaves - Moment.epoch()) / 24h / 28,
    seconds: ((person.due - rider.arrives).ms() + 500) / 1000,
    missed_train: on_platform > rider.train_leaves,
    gave_up,
    despite_room: gave_up and @spots.any(spot => spot.is_open_to(rider)),
  })
}

fn Model.count_racks(edit self, month: Int) {
  for spot in @spots {
    use: Use = match spot.stay() {
      none => :free
      some(stay) => if stay.is_abandoned() { :abandoned } else { :in_use }
    }

    @diary.counted.push(Counted { month, aisle: spot.aisle, rack: spot.rack, use })
  }
}

fn Model.note_remaining(edit self, rounds: Rounds?, month: Int, noon: Moment) {
  for stay in @spots.filter_map(spot => spot.stay()) {
    is_overdue = rounds is some(played) and stay.is_overdue(played, noon)
    @diary.remaining.push(Remaining { month, is_overdue, is_backlog: stay.rider is none })
  }
}

fn Model.clear(edit self, rounds: Rounds, day: Int, noon: Moment) {
  for edit spot in @spots {
    if spot.stay() is none { continue }
    edit stay = spot.stays[spot.stays.size - 1]
    is_idle = stay.from + 24h * rounds.tag_after_days <= noon
    if day % rounds.every_days == 0 and is_idle and stay.tagged is none {
      stay.tagged = noon
      @diary.taggings.push(Tagging { month: day / 28 })
    }
  }

  var removed = 0
  while removed != rounds.removals_per_day and @next_to_go(rounds, noon) is some(at) {
    stay = @spots[at].stay() else panic("an overdue bike is in its spot")
    @diary.removals.push(Removal {
      month: day / 28,
      day,
      owner_came_back: not stay.is_abandoned(),
      is_backlog: stay.rider is none,
    })

    @spots[at].end_stay(noon)
    removed += 1
  }

  if day % rounds.every_days == 0 and rounds.move_to is some(name) { @wheel_to(name, day, noon) }
}

fn Model.wheel_to(edit self, name: Str, day: Int, noon: Moment) {
  for from in @longest_stood_first() {
    stay = @spots[from].stay() else panic("a bike waits for its turn")
    if stay.tagged is none or @layout.aisles[@spots[from].aisle].name == name { continue }
    var places = List<(Int, Int, Int)>()
    for at, spot in @spots {
      // Of the backlog, only the bikes in wide bays are cargo bikes.
      suits = match stay.rider {
        some(rider) => spot.suits(rider)
        none => (spot.rack == :wide) == (@spots[from].rack == :wide)
      }

      if @layout.aisles[spot.aisle].name == name and spot.stay() is none and suits {
        places.push((-spot.depth_cm, spot.kind(), -at))
      }
    }

    best = places.sorted().first() else continue
    @spots[-best.2].stays.push(Stay { ..stay, wheeled_in: noon })
    @spots[from].end_stay(noon)
    @diary.moves.push(Move { month: day / 28 })
  }
}

fn Stay.is_overdue(self, rounds: Rounds, noon: Moment) -> Bool {
  @tagged is some(tagged) and tagged + 24h * rounds.notice_days <= noon
}

fn Model.next_to_go(self, rounds: Rounds, noon: Moment) -> Int? {
  @longest_stood_first()
    .first_where(at => @spots[at].stay() is some(stay) and stay.is_overdue(rounds, noon))
}

// The spots that hold a bike.
fn Model.longest_stood_first(self) -> List<Int> {
  var turns = List<(Moment, Int, Int, Int, Int)>()
  for at, spot in @spots {
    if spot.stay() is some(stay) {
      turns.push((stay.from, spot.aisle, spot.depth_cm, spot.kind(), at))
    }
  }

  turns.sorted().map(turn => turn.4)
}

// The month, counted from 1, in which a bike that's abandoned on the first morning would go.
pub fn first_removal_month(rounds: Rounds) -> Int {
  var day = 0
  while day < rounds.tag_after_days { day += rounds.every_days }
  (day + rounds.notice_days) / 28 + 1
}

// The day, counted from 1, on which the last bike of the backlog went. It's none if some never did.
pub fn cleared_on(diary: Diary, backlog: Int) -> Int? {
  (try diary.removals.filter(removal => removal.is_backlog).get(backlog - 1)).day + 1
}

// The time within which this share of the searches were over.
pub fn percentile(visits: [Visit], percent: Int) -> Int? {
  visits.map(visit => visit.seconds).sorted().get((visits.size * percent).ceil_div(100) - 1)
}
