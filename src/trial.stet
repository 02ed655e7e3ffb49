// One run of one plan, from any backlog to the end of its last month.
import parallel
import ./calendar { days_per_month, start_of_day }
import ./floor { Floor }
import ./intake { Intake }
import ./layout { PositiveAmount }
import ./riders { Crowd, Rider }
import ./simulation { Census, Leftovers, Simulation }
import ./study { Plan, Study }
import ./tally { Tally }

// The limit keeps the last day within the clock's range.
pub type Months = Int where 1 <= it <= 100_000

// How much to play. Each run has its own riders, who are the same under every plan.
pub data Series { months: Months, runs: PositiveAmount, seed: Int }

pub data Month {
  tally: Tally,
  census: Census,
  leftovers: Leftovers,  // as staff finish on its last day
}

pub data Trial {
  months: List<Month>,
  days_to_clear: Int?,  // the backlog, or none if some of it is left
  plan: ProofOnly<Plan>,
  riders: ProofOnly<List<Rider>>,
}

// This doesn't call `Tally.total`, which would need a copy of each month's tally.
pub fn Trial.total(self) -> Tally {
  claim result.missed_trains == @months.sum(month => month.tally.missed_trains)
  claim result.removals == @months.sum(month => month.tally.removals)
  claim result.owners_came_back == @months.sum(month => month.tally.owners_came_back)

  var total = Tally()
  for month in @months { total.add(month.tally) }
  total
}

// Each month's racks are counted on its last Friday, when commuters and weekend parkers overlap.
const census_day = 25

// Who comes in a run. No plan has a say in it.
spec fn riders_of(study: Study, months: Months, seed: Int, run: Int) -> [Rider] {
  Crowd(study.riders, study.trains, seed, run).riders_within(months * days_per_month)
}

// One plan's runs, and the floor that they were played on.
pub data Outcome { floor: Floor, trials: List<Trial> }

pub fn Series.play(self, study: Study, plan: Plan) -> Outcome {
  claim result.trials.size == @runs
  claim every trial in result.trials { trial.plan == plan }
  claim every run, trial in result.trials { trial.riders == riders_of(study, @months, @seed, run) }

  floor = Floor(study.garage)
  trials = parallel.filled_by(@runs, run => Trial.play(study, floor, plan, @months, @seed, run))
  Outcome { floor, trials }
}

fn Trial.play(
  study: Study,
  floor: Floor,
  plan: Plan,
  months: Months,
  seed: Int,
  run: Int,
) -> Trial {
  proved require floor.is_same_garage(study.garage)
  claim result.riders == riders_of(study, months, seed, run)
  claim result.months.sum(month => month.tally.riders) == result.riders.size

  // The notice and the signs that the other claims are about are those of the manager's plan.
  claim result.plan == plan
  claim before Simulation.send_staff(_, rounds, _) { plan.rounds == rounds }
  claim before Simulation.new(_, signage, _, _) { signage == plan.signage }

  // Every run of every plan begins with the study's own garage, and so with its backlog.
  claim before Simulation.new(played, _, _, _) { played.is_same_garage(study.garage) }

  // The staff come at noon on each day of the run, and are told which day it is.
  claim Simulation.send_staff.calls.size == if plan.rounds is none { 0 } else { 28 * months }
  claim before Simulation.send_staff(simulation, _, day) {
    day == Simulation.send_staff.calls.size
      and simulation.garage.now == Moment.epoch() + 24h * day + 12h
  }

  days = months * days_per_month
  crowd = Crowd(study.riders, study.trains, seed, run)
  var intake = Intake(crowd, days, lead: 1s * study.riders.early_seconds.max)
  var simulation = Simulation(floor, plan.signage, intake.opening(0), months)
  var census: Census? = none
  var counts = List<(Census, Leftovers)>()
  var days_to_clear: Int? = none
  for day in 0..days {
    invariant intake.has_new_bikes_for(simulation) and day <= intake.days_drawn <= days
    invariant intake.has_supplied(simulation)
    invariant simulation.riders_lost() == 0
    invariant Simulation.send_staff.calls.size == if plan.rounds is none { 0 } else { day }

    intake.admit_through(day, edit simulation)
    simulation.run_until(start_of_day(day) + 12h)
    if day % days_per_month == census_day { census = simulation.census() }
    if plan.rounds is some(rounds) { simulation.send_staff(rounds, day) }
    if days_to_clear is none and simulation.abandoned.backlog_left == 0 { days_to_clear = day + 1 }
    if (day + 1) % days_per_month == 0 {
      counts.push((census.take() else panic("each month has a census"), simulation.leftovers()))
    }

    simulation.run_until(start_of_day(day + 1))
  }

  simulation.finish()
  Trial {
    months: close_months(simulation.months, counts),
    days_to_clear,
    plan: proof_only(plan),
    riders: simulation.riders,
  }
}

// A search can outlast the month of its train, so the tallies are only final once the run is over.
fn close_months(tallies: [Tally], take counts: List<(Census, Leftovers)>) -> List<Month> {
  require counts.size == tallies.size
  claim result.sum(month => month.tally.riders) == tallies.sum(tally => tally.riders)

  var months = List<Month>()
  months.reserve(tallies.size)
  for index, (census, leftovers) in take counts {
    invariant months.sum(month => month.tally.riders) == tallies[..index].sum(tally => tally.riders)

    months.push(Month { tally: tallies[index], census, leftovers })
  }

  months
}
