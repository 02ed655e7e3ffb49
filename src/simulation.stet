// Plays out what everyone does in one garage, in order of time.
import ./abandoned { AbandonedBikes }
import ./agenda { Agenda }
import ./bikes { BikeId, RackCounts, is_in_backlog }
import ./calendar { month_of }
import ./clearing { Rounds }
import ./floor { Floor }
import ./garage { Garage }
import ./riders { Rider }
import ./search { Ending, Search }
import ./signs { Signage, Signs }
import ./tally { Parking, Tally, Visit }

pub type Simulation {
  pub readonly garage: Garage,
  pub readonly months: List<Tally>,
  pub readonly riders: ProofOnly<List<Rider>> = proof_only([]),  // all who have been added
  pub readonly abandoned: AbandonedBikes,
  floor: Floor,
  signs: Signs,
  agenda: Agenda = Agenda(),
}
  // A sign is stale but never wrong.
  claim @signs.show_last_refresh(@garage)

  claim every method except [add_rider] { @riders == old @riders }

  // A collection is never due before its owner is back.
  claim every due: Moment {
    every id: BikeId {
      if @agenda.has_collection(due, id) { is_owner_back(@riders, id, due) }
    }
  }

  // The backlog's bikes have no rider, so nobody comes back for them.
  claim every rider in @riders { not is_in_backlog(rider.bike.id) }

  // Each other bike has one rider.
  claim every id: BikeId { @riders.count(rider => rider.bike.id == id) <= 1 }

  // This follows from the count above. It's here for the claim on `searches_by` below, whose proof
  // is slow and unsteady without it.
  claim every rider in @riders {
    every other in @riders {
      if other.bike.id == rider.bike.id { other == rider }
    }
  }

  claim every id: BikeId {
    if @garage.holds(id) {
      is_in_backlog(id) or any rider in @riders { rider.bike.id == id }
    }
  }

  // Nobody is searching twice at once, or after their bike has been parked.
  claim every rider: Rider {
    @agenda.searches_by(rider)
      <= if @riders.has(rider) and not @garage.holds(rider.bike.id) { 1 } else { 0 }
  }

  // The tallies that the reports print agree with the garage's own counts.
  claim @months.sum(month => month.riders - month.gave_up) == @garage.arrivals
  claim @months.sum(month => month.removals) == @garage.removals
  claim every pub method { @riders_lost() == (old self).riders_lost() }

// Those who were added, but are neither searching nor in a tally.
pub spec fn Simulation.riders_lost(self) -> Int {
  @riders.size - @agenda.searches() - @months.sum(month => month.riders)
}

spec fn is_owner_back(riders: [Rider], id: BikeId, now: Moment) -> Bool {
  any rider in riders {
    rider.bike.id == id and rider.returns is some(back) and back <= now
  }
}

pub fn Simulation.new(floor: Floor, signage: Signage, start: Moment, months: Size) -> Simulation {
  claim before Signs.new(used, _, _) { used == signage }
  claim before Garage.new(aisles, _) { aisles == floor.aisles }

  garage = Garage(floor.aisles, start)
  signs = Signs(signage, floor, garage)
  Simulation {
    garage,
    months: List.filled(months, Tally()),
    abandoned: AbandonedBikes(garage.backlog),
    floor,
    signs,
  }
}

// The rider's arrival mustn't be in the past.
pub fn Simulation.add_rider(edit self, rider: Rider) {
  proved require not is_in_backlog(rider.bike.id)
  proved require every other in @riders { other.bike.id != rider.bike.id }
  claim @riders == old @riders + [rider]

  @riders = proof_only(@riders + [rider])
  @agenda.add(rider.arrives, :step(Box.of(Search(rider, @floor))))
}

pub fn Simulation.run_until(edit self, end: Moment) {
  claim @garage.now == end

  while @run_next_event(end) {}
  @advance_to(end)
}

// Lets every search end, and every owner who's ever coming back do so.
pub fn Simulation.finish(edit self) {
  claim @months.sum(month => month.riders) == @riders.size - @riders_lost()

  while @run_next_event(none) {}
}

fn Simulation.advance_to(edit self, now: Moment) {
  @signs.refresh_until(now, @garage)
  @garage.advance_to(now)
}

// Returns false if there's none left, or none by `end`.
fn Simulation.run_next_event(edit self, end: Moment?) -> Bool {
  // A bike is only collected once its own rider is back, so an abandoned one never is.
  claim before Garage.collect(garage, id) { is_owner_back(old @riders, id, garage.now) }
  claim @riders_lost() == (old self).riders_lost()
  claim if not result and end is none { @agenda.searches() == 0 }

  event = @agenda.next(@garage, end) else return false
  @advance_to(event.at)
  match take event.action {
    :step(search) => @step(search)
    :collect(id) => _ = @garage.collect(id)  // `send_staff` counts any loss.
  }

  true
}

fn Simulation.step(edit self, take search: Box<Search>) {
  proved require @riders.has(search.rider)
  proved require @agenda.searches_by(search.rider) == 0 and not @garage.holds(search.rider.bike.id)

  // The search was taken from the queue. It goes back there, or into a tally.
  claim @riders_lost() == (old self).riders_lost() - 1

  match search.step(edit @garage, @floor, @signs) {
    :walks(time) => @agenda.add(@garage.now + time, :step(search))
    :ends(ending) => {
      rider = search.rider
      on_platform = @garage.now + search.time_to_train(ending, @garage, @floor)
      @months[month_of(rider.train_leaves)].record(visit_of(rider, ending, on_platform, @garage))
      if ending is :parked(_) { @leave_bike(rider, on_platform) }
    }
  }
}

fn visit_of(rider: Rider, ending: Ending, on_platform: Moment, garage: Garage) -> Visit {
  parking: Parking = match ending {
    :parked(_) => :rack
    :gave_up if garage.aisles.any(aisle => aisle.free.has_space_for(rider.bike)) =>
      :street_needlessly
    :gave_up => :street
  }

  Visit {
    search_time: garage.now - rider.arrives,
    parking,
    missed_train: on_platform > rider.train_leaves,
  }
}

fn Simulation.leave_bike(edit self, rider: Rider, on_platform: Moment) {
  proved require @riders.has(rider)
  claim @riders_lost() == (old self).riders_lost()

  if rider.returns is some(returns) {
    // However late they were, nobody is back before they've reached the platform.
    @agenda.add(max(returns, on_platform), :collect(rider.bike.id))
  } else {
    @abandoned.add(rider.bike.id)
  }
}

// Staff tag and move bikes only on the day of a round, but remove overdue ones every day. An owner
// who comes back counts in the month of the removal, so the last months look no kinder than they
// are.
pub fn Simulation.send_staff(edit self, rounds: Rounds, day: Int) {
  claim before clearing.tag_idle_bikes(garage, used) {
    used == rounds and garage.now == (old @garage).now
  }

  // This doesn't call `is_due`, so that it would catch a slip there.
  claim clearing.tag_idle_bikes.calls.size == if day % rounds.every_days == 0 { 1 } else { 0 }

  // They remove bikes just once, at that same moment and within these rounds' limit.
  claim clearing.remove_overdue_bikes.calls.size == 1
  claim before clearing.remove_overdue_bikes(garage, used) {
    used == rounds and garage.now == (old @garage).now
  }

  // They move bikes once in a round, after the removals, and to the aisle that these rounds name.
  claim clearing.move_tagged_bikes.calls.size
    == if day % rounds.every_days == 0 and rounds.move_to is not none { 1 } else { 0 }
  claim before clearing.move_tagged_bikes(garage, aisle) {
    clearing.remove_overdue_bikes returned _
      and garage.now == (old @garage).now
      and rounds.move_to == (old @floor).aisles.get(aisle)?.name
  }

  month = month_of(@garage.now)
  if rounds.is_due(day) {
    tags = clearing.tag_idle_bikes(edit @garage, rounds)
    @months[month].record_tags(tags)
  }

  removed = clearing.remove_overdue_bikes(edit @garage, rounds)
  for index, bike in removed {
    // The tallies catch up with the garage, a bike at a time.
    invariant @months.sum(tally => tally.removals) == @garage.removals - removed.size + index

    @months[month].record_removal(owner_comes_back: not @abandoned.has(bike.id))
    @abandoned.remove(bike.id)
  }

  if rounds.is_due(day) and rounds.move_to is some(name) {
    aisle = @floor.find_aisle(name) else panic("the study was checked for unknown aisles")
    moves = clearing.move_tagged_bikes(edit @garage, aisle)
    @months[month].record_moves(moves)
  }
}

pub data AisleUse { in_use: Int, abandoned: Int, free: RackCounts }
pub data Census { aisles: List<AisleUse> }  // by their numbers on the floor

pub fn Simulation.census(self) -> Census {
  // The bikes that are counted are the backlog and those that were parked, less those that
  // were collected or removed.
  claim result.aisles.sum(aisle => aisle.in_use + aisle.abandoned)
    == @garage.backlog
      + @months.sum(month => month.riders - month.gave_up - month.removals)
      - @garage.departures

  aisles = @garage.aisles.map(aisle => {
    ids = aisle.spaces.filter_map(space => space.parked?.bike.id)
    abandoned = ids.count(id => @abandoned.has(id))
    AisleUse { in_use: ids.size - abandoned, abandoned, free: aisle.free }
  })

  Census { aisles }
}

// The work that staff still have to do.
pub data Leftovers { overdue: Int, backlog_left: Int }

pub fn Leftovers.total(runs: [Leftovers]) -> Leftovers {
  Leftovers {
    overdue: runs.sum(run => run.overdue),
    backlog_left: runs.sum(run => run.backlog_left),
  }
}

pub fn Simulation.leftovers(self) -> Leftovers {
  overdue =
    @garage.aisles.sum(aisle => aisle.spaces.count(space => space.has_overdue_bike(@garage.now)))
  Leftovers { overdue, backlog_left: @abandoned.backlog_left }
}
