import ./clearing { Rounds }
import ./helpers { three_aisles, train }
import ./riders { Mix }
import ./signs { Sign, Signage }

test "signs that nobody passes and rounds that tag nothing change no result" (seed: Int) {
  study = Study {
    garage: three_aisles,
    trains: [train("07:00"), train("07:10")],
    riders: Mix { commuters_per_weekday: 4, never_return_percent: 2.0 },
    signs: Map.of_pairs([("hidden", Signage { positions: [Sign { at_meters: 31 }] })]),
    rounds: Map.of_pairs([("idle", Rounds { every_days: 1, tag_after_days: 99, notice_days: 0 })]),
  }

  scores = rank_plans(study, Series { months: 1, runs: 2, seed })
  first = scores[0]
  expect scores.size == 4 and (first.plan.signs_name, first.plan.rounds_name) == ("none", "none")
  for score in scores { expect Score { ..score, plan: first.plan } == first }
}
