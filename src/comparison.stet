// Plays every plan, and ranks them.
import ./study { Plan, Study }
import ./tally { Tally }
import ./trial { Series }

pub data Score {
  plan: Plan,
  total: Tally,       // of all months and runs
  last_month: Tally,  // of all runs
  missed_by_run: List<Int>,
}

fn Score.new(study: Study, plan: Plan, series: Series) -> Score {
  trials = series.play(study, plan)
  runs = trials.map(trial => Tally.total(trial.months))
  Score {
    plan,
    total: Tally.total(runs),
    last_month: Tally.total(trials.map(trial => trial.months[series.months - 1])),
    missed_by_run: runs.map(run => run.missed_trains),
  }
}

// The plan with the fewest missed trains is first. A tie goes to the one that costs the fewest
// owners their bikes, and then to the earlier one.
pub fn rank_plans(study: Study, series: Series) -> List<Score> {
  // Only the plan differs from one score to the next, so every plan meets the same riders.
  claim before Series.play(played, studied, _) { played == series and identical(studied, study) }

  scores = study.plans().map(plan => Score(study, plan, series))
  scores.sorted_by(score => (score.total.missed_trains, score.total.owners_came_back))
}

pub fn Score.runs_won_against(self, rival: Score) -> Int {
  var won = 0
  for run, missed in @missed_by_run {
    if missed < rival.missed_by_run[run] { won += 1 }
  }

  won
}
