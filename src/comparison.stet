// Plays every plan, and ranks them.
import ./simulation { Leftovers }
import ./study { Plan, Study }
import ./tally { Tally }
import ./trial { Series, Trial }

pub data Score {
  plan: Plan,
  total: Tally,          // of all months and runs
  last_month: Tally,     // of all runs
  leftovers: Leftovers,  // at the end of all runs
  days_to_clear: Int?,   // the backlog in the slowest run, or none if any run left some
  missed_by_run: List<Int>,
}

fn Score.new(study: Study, plan: Plan, series: Series) -> Score {
  // The plan that's played is the one whose name the score bears.
  claim before Series.play(_, _, played) { played == plan }
  claim result.plan == plan

  trials = series.play(study, plan).trials
  runs = trials.map(trial => trial.total())
  last = series.months - 1
  Score {
    plan,
    total: Tally.total(runs),
    last_month: Tally.total(trials.map(trial => trial.months[last].tally)),
    leftovers: Leftovers.total(trials.map(trial => trial.months[last].leftovers)),
    days_to_clear: slowest_clearing(trials),
    missed_by_run: runs.map(run => run.missed_trains),
  }
}

fn slowest_clearing(trials: [Trial]) -> Int? {
  var slowest = 0
  for trial in trials { slowest = max(slowest, try trial.days_to_clear) }
  slowest
}

// Fewer missed trains are better. A tie goes to the plan that costs fewer owners their bikes.
spec fn is_better(a: Tally, b: Tally) -> Bool {
  a.missed_trains < b.missed_trains
    or (a.missed_trains == b.missed_trains and a.owners_came_back < b.owners_came_back)
}

// Plans that are as good as each other stay in the study's order.
pub fn rank_plans(study: Study, series: Series) -> List<Score> {
  // Only the plan differs from one score to the next, so every plan meets the same riders.
  claim before Series.play(played, studied, _) { played == series and identical(studied, study) }

  // Each plan is listed once, and none is below a worse one.
  claim is_permutation(result.map(score => score.plan), study.plans())
  claim every below in 0..result.size {
    every above in 0..below { not is_better(result[below].total, result[above].total) }
  }

  scores = study.plans().map(plan => Score(study, plan, series))
  scores.sorted_by(score => (score.total.missed_trains, score.total.owners_came_back))
}

pub fn Score.runs_won_against(self, rival: Score) -> Int {
  var won = 0
  for run, missed in @missed_by_run {
    if missed < rival.missed_by_run[run] { won += 1 }
  }

  won
}
