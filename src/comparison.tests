import ./clearing { Rounds }
import ./helpers { three_aisles, train }
import ./riders { Mix, Range }
import ./signs { Sign, Signage }

test "signs that nobody passes and rounds that tag nothing change no result" (seed: Int) {
  study = Study {
    garage: three_aisles,
    trains: [train("07:00"), train("07:10")],
    riders: Mix { commuters_per_weekday: 4, never_return_percent: 2.0 },
    signs: Map.of_pairs([("hidden", Signage { positions: [Sign { at_meters: 31 }] })]),
    rounds: Map.of_pairs([("idle", Rounds { every_days: 1, tag_after_days: 99, notice_days: 0 })]),
  }

  scores = rank_plans(study, Series { months: 1, runs: 2, seed })
  first = scores[0]
  expect scores.size == 4 and (first.plan.signs_name, first.plan.rounds_name) == ("none", "none")
  for score in scores { expect Score { ..score, plan: first.plan } == first }
}

test "a tie on missed trains goes to the fewest owners who lost a bike, and then to the earlier plan" {
  // One rider a week, who has an hour for their train and is away for two nights.
  riders = Mix {
    weekend_parkers_per_week: 1,
    never_return_percent: 0.0,
    long_trip_percent: 100.0,
    long_trip_days: Range { min: 2, max: 2 },
    early_seconds: Range { min: 3600, max: 3600 },
  }

  harsh = Rounds { every_days: 1, tag_after_days: 0, notice_days: 0 }
  rounds: Map<Text, Rounds> =
    Map.of_pairs([("harsh", harsh), ("kind", Rounds { ..harsh, notice_days: 3 })])
  study = Study { garage: three_aisles, trains: [train("08:00")], riders, rounds }
  scores = rank_plans(study, Series { months: 1, runs: 1, seed: 1 })
  expect scores.map(score => score.plan.rounds_name) == ["none", "kind", "harsh"]
  expect scores.map(score => (score.total.missed_trains, score.total.owners_came_back))
    == [(0, 0), (0, 0), (0, 4)]
}
