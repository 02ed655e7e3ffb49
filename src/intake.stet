// Brings a run's riders to its simulation, a day's trains at a time. Riders for a train just after
// midnight arrive the day before, so they have to be drawn ahead of the clock.
import ./calendar { start_of_day }
import ./riders { Crowd }
import ./simulation { Simulation }

pub type Intake {
  pub readonly days: Size,
  pub readonly days_drawn: Size = 0,
  pub readonly lead: Duration,           // the earliest that anyone comes before their train
  pub readonly fresh: ProofOnly<Crowd>,  // the crowd before any day was drawn
  crowd: Crowd,
}

pub fn Intake.new(take crowd: Crowd, days: Size, lead: Duration) -> Intake {
  Intake { days, lead, fresh: proof_only(crowd), crowd }
}

// Nobody comes for this day's trains before then.
pub fn Intake.opening(self, day: Int) -> Moment { start_of_day(day) - @lead }

// The bikes that are still to be drawn have numbers that the simulation hasn't seen.
pub spec fn Intake.has_new_bikes_for(self, simulation: Simulation) -> Bool {
  @crowd.last_id >= 0 and every rider in simulation.riders { Int(rider.bike.id) <= @crowd.last_id }
}

// The simulation has just the riders of the days that were drawn. Proving this assumes that a draw
// doesn't crash, so keep it out of any `proved require`, which would pass that on to other claims.
pub spec fn Intake.has_supplied(self, simulation: Simulation) -> Bool {
  identical(@crowd, @fresh.after(@days_drawn))
    and simulation.riders == @fresh.riders_within(@days_drawn)
}

// Adds everyone who may arrive by the end of this day.
pub fn Intake.admit_through(edit self, day: Int, edit simulation: Simulation) {
  proved require @has_new_bikes_for(simulation)
  proved require @lead >= 0s and 0 <= day < @days and @days_drawn <= @days
  proved require start_of_day(day) < start_of_day(day + 1)  // It's within the clock's range.
  claim @has_new_bikes_for(simulation) and day < @days_drawn <= @days
  claim simulation.riders_lost() == (old simulation).riders_lost()
  claim if (old self).has_supplied(old simulation) { @has_supplied(simulation) }

  midnight = start_of_day(day + 1)
  while @days_drawn < @days and @opening(@days_drawn) < midnight {
    invariant @has_new_bikes_for(simulation)
    invariant simulation.riders_lost() == (old simulation).riders_lost()
    invariant if (old self).has_supplied(old simulation) { @has_supplied(simulation) }

    spec earlier = simulation.riders
    riders = @crowd.draw_day(@days_drawn)
    for index, rider in riders {
      invariant simulation.riders == earlier + riders[..index]

      simulation.add_rider(rider)
    }

    @days_drawn += 1
  }
}
