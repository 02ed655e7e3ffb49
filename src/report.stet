// The text that the manager reads.
import printf
import unicode
import ./calendar { days_per_month }
import ./comparison { Score }
import ./study { Plan, Study }
import ./tally { Tally }
import ./trial { Series }

// A value, with the two lines of its column's heading.
data Cell { above: Text, below: Text, value: Text, align: unicode.Align }

fn label(heading: Str, value: Str) -> Cell {
  Cell { above: "", below: heading, value, align: :left }
}

fn figure(above: Str, below: Str, value: Str) -> Cell {
  Cell { above, below, value, align: :right }
}

fn format_rows(rows: [List<Cell>]) -> Text {
  var lines: List<List<Text>> = [rows[0].map(cell => cell.above), rows[0].map(cell => cell.below)]
  for row in rows { lines.push(row.map(cell => cell.value)) }
  unicode.format_table(lines, rows[0].map(cell => cell.align))
}

// Something rare isn't rounded down to look as if it never happens.
fn mean(total: Int, count: Int) -> Text {
  tenths = (total * 20 + count) / (count * 2)
  if tenths == 0 and total > 0 { "<0.1" } else { "{tenths / 10}.{tenths % 10}" }
}

fn search_time(tally: Tally, percent: Int) -> Text {
  seconds = tally.search_seconds(percent) else return "-"
  "{seconds / 60}:{(seconds % 60).zero_pad(2)}"
}

fn tally_cells(tally: Tally, months: Int) -> List<Cell> {
  [
    figure("search", "median", search_time(tally, 50)),
    figure("search", "95%", search_time(tally, 95)),
    figure("gave", "up", mean(tally.gave_up, months)),
    figure("despite", "room", mean(tally.gave_up_needlessly, months)),
    figure("bikes", "removed", mean(tally.removals, months)),
    figure("owner", "came back", mean(tally.owners_came_back, months)),
  ]
}

fn introduction(study: Study, series: Series, riders_per_month: Int) -> Text {
  spaces = study.garage.aisles.sum(aisle => aisle.lower + aisle.upper + aisle.wide)
  """
    {spaces.with_noun("space", "spaces")}, and {riders_per_month.with_noun("visit", "visits")} a month.
    {series.runs.with_noun("run", "runs")} of {series.months.with_noun("month", "months")} from an empty garage, with seed {series.seed}.
    Counts are means for a month of {days_per_month} days. Times are minutes:seconds.

    """
}

fn describe(plan: Plan) -> Text {
  printf.replace_control_chars("signs \"{plan.signs_name}\" with rounds \"{plan.rounds_name}\"")
}

// `scores` has the best plan first.
pub fn ranking(study: Study, series: Series, scores: [Score]) -> Text {
  var sections: List<Text> = [
    introduction(study, series, scores[0].last_month.riders / series.runs),
    format_rows(scores.map(score => score_cells(score, series))),
  ]

  if scores is [best, next, ..] { sections.push(verdict(best, next, series)) }
  sections.join("\n")
}

fn score_cells(score: Score, series: Series) -> List<Cell> {
  months = series.months * series.runs
  cells: List<Cell> = [
    label("signs", score.plan.signs_name),
    label("rounds", score.plan.rounds_name),
    figure("missed", "trains", mean(score.total.missed_trains, months)),
    figure("in last", "month", mean(score.last_month.missed_trains, series.runs)),
  ]

  cells + tally_cells(score.total, months)
}

fn verdict(best: Score, next: Score, series: Series) -> Text {
  won = best.runs_won_against(next)
  lost = next.runs_won_against(best)
  """
    First: {describe(best.plan)}.
    Next: {describe(next.plan)}.
    Run by run on missed trains, the first won {won}, lost {lost} and tied {series.runs - won - lost}.

    """
}

expect [mean(0, 3), mean(1, 21), mean(1, 20), mean(2, 3), mean(199, 20)]
  == ["0.0", "<0.1", "0.1", "0.7", "10.0"]
