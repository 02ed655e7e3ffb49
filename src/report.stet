// The text that the manager reads.
import printf
import unicode
import ./bikes { Rack }
import ./calendar { days_per_month }
import ./clearing { Rounds }
import ./comparison { Score }
import ./layout { AisleLayout, Amount, Layout }
import ./simulation { AisleUse, Leftovers }
import ./study { Plan, Study }
import ./tally { Tally }
import ./trial { Outcome, Series, Trial }

// A value, with the two lines of its column's heading.
data Cell { above: Text, below: Text, value: Text, align: unicode.Align }

fn label(heading: Str, value: Str) -> Cell {
  Cell { above: "", below: heading, value, align: :left }
}

fn figure(above: Str, below: Str, value: Str) -> Cell {
  Cell { above, below, value, align: :right }
}

fn format_rows(rows: [List<Cell>]) -> Text {
  var lines: List<List<Text>> = [rows[0].map(cell => cell.above), rows[0].map(cell => cell.below)]
  for row in rows { lines.push(row.map(cell => cell.value)) }
  unicode.format_table(lines, rows[0].map(cell => cell.align))
}

fn rounded_ratio(total: Int, count: Int) -> Int { (2 * total + count) / (2 * count) }

// Something rare isn't rounded down to look as if it never happens.
fn mean(total: Int, count: Int) -> Text {
  tenths = rounded_ratio(total * 10, count)
  if tenths == 0 and total > 0 { "<0.1" } else { "{tenths / 10}.{tenths % 10}" }
}

fn search_time(tally: Tally, percent: Int) -> Text {
  seconds = tally.search_seconds(percent) else return "-"
  "{seconds / 60}:{(seconds % 60).zero_pad(2)}"
}

fn tally_cells(tally: Tally, months: Int, extras: Extras) -> List<Cell> {
  var cells: List<Cell> = [
    figure("search", "median", search_time(tally, 50)),
    figure("search", "95%", search_time(tally, 95)),
    figure("gave", "up", mean(tally.gave_up, months)),
    figure("despite", "room", mean(tally.gave_up_needlessly, months)),
    figure("bikes", "tagged", mean(tally.tags, months)),
  ]

  if extras.has_moves {
    cells.push(figure("bikes", "moved", mean(tally.moves, months)))
  }

  cells + [
    figure("bikes", "removed", mean(tally.removals, months)),
    figure("owner", "came back", mean(tally.owners_came_back, months)),
  ]
}

fn overdue_cell(leftovers: Leftovers, runs: Int) -> Cell {
  figure("overdue", "waiting", mean(leftovers.overdue, runs))
}

// Which of the columns that only some studies have are in this one's reports.
data Extras { has_moves: Bool, has_limit: Bool, has_backlog: Bool }

fn Extras.new(study: Study) -> Extras {
  Extras {
    has_moves: study.has_moves(),
    has_limit: study.has_limit(),
    has_backlog: study.garage.backlog() > 0,
  }
}

fn introduction(study: Study, series: Series, riders_per_month: Int) -> Text {
  spaces = study.garage.aisles.sum(aisle => aisle.spaces()).with_noun("space", "spaces")
  runs = series.runs.with_noun("run", "runs")
  months = series.months.with_noun("month", "months")
  start = match study.garage.backlog() {
    0 => "an empty garage"
    bikes => "a backlog of {bikes.with_noun("abandoned bike", "abandoned bikes")}"
  }

  """
    {spaces}, and {riders_per_month.with_noun("visit", "visits")} a month.
    {runs} of {months} from {start}, with seed {series.seed}.
    Counts are means for a month of {days_per_month} days. Times are minutes:seconds.

    """
}

fn quoted(name: Str) -> Text { "\"{printf.replace_control_chars(name)}\"" }

fn describe(plan: Plan) -> Text {
  "signs {quoted(plan.signs_name)} with rounds {quoted(plan.rounds_name)}"
}

// How many bikes one of a report's plans removed, in all of its runs.
data Played { rounds_name: Text, removals: Int }

// The file's rounds that were played and never removed a bike, in the file's order.
fn fruitless_rounds(study: Study, plans: [Played]) -> List<Text> {
  claim every name: Text {
    result.has(name)
      == (study.rounds.has(name)
        and plans.any(plan => plan.rounds_name == name)
        and not plans.any(plan => plan.rounds_name == name and plan.removals > 0))
  }

  played = Set.of(plans.map(plan => plan.rounds_name))
  fruitful = Set.of(plans.filter(plan => plan.removals > 0).map(plan => plan.rounds_name))
  study.rounds.keys().filter(name => played.has(name) and not fruitful.has(name))
}

// Both reports end with this, since a run that's too short can make good rounds look useless.
fn warnings(study: Study, series: Series, plans: [Played]) -> Text {
  backlog_days = study.garage.oldest_backlog_days()
  lines = fruitless_rounds(study, plans)
    .map(name => warning(name, study.rounds[name], backlog_days, series))
  if lines.is_empty() { "" } else { "\n{lines.join("\n")}\n" }
}

fn warning(name: Str, rounds: Rounds, backlog_days: Amount?, series: Series) -> Text {
  line = "Rounds {quoted(name)} removed no bike."
  month = rounds.first_removal_day(backlog_days else 0) / days_per_month + 1
  if month <= series.months { return line }
  bike = if backlog_days is none {
    "One abandoned on the first morning"
  } else {
    "The first of the backlog"
  }

  "{line} {bike} would go in month {month}, so raise --months."
}

// `scores` has the best plan first.
pub fn ranking(study: Study, series: Series, scores: [Score]) -> Text {
  extras = Extras(study)
  var sections: List<Text> = [
    introduction(study, series, scores[0].last_month.riders / series.runs),
    format_rows(scores.map(score => score_cells(score, series, extras))),
  ]

  if scores is [best, next, ..] { sections.push(verdict(best, next, series)) }
  played = scores.map(score => Played {
    rounds_name: score.plan.rounds_name,
    removals: score.total.removals,
  })

  sections.join("\n") + warnings(study, series, played)
}

fn score_cells(score: Score, series: Series, extras: Extras) -> List<Cell> {
  months = series.months * series.runs
  var cells: List<Cell> = [
    label("signs", score.plan.signs_name),
    label("rounds", score.plan.rounds_name),
    figure("missed", "trains", mean(score.total.missed_trains, months)),
    figure("in last", "month", mean(score.last_month.missed_trains, series.runs)),
  ]

  cells += tally_cells(score.total, months, extras)
  if extras.has_limit { cells.push(overdue_cell(score.leftovers, series.runs)) }
  if extras.has_backlog {
    day = score.days_to_clear.map(days => "{days}") else ">{series.months * days_per_month}"
    cells.push(figure("cleared", "on day", day))
  }

  cells
}

fn verdict(best: Score, next: Score, series: Series) -> Text {
  won = best.runs_won_against(next)
  lost = next.runs_won_against(best)
  """
    First: {describe(best.plan)}.
    Next: {describe(next.plan)}.
    Run by run on missed trains, the first won {won}, lost {lost} and tied {series.runs - won - lost}.

    """
}

// One plan's months, and how its aisles end up.
pub fn close_up(study: Study, series: Series, plan: Plan, outcome: Outcome) -> Text {
  proved require every trial in outcome.trials { trial.plan == plan }

  extras = Extras(study)
  trials = outcome.trials
  sections: List<Text> = [
    introduction(study, series, trials[0].months[0].tally.riders),
    "The months under {describe(plan)}.\nThe racks are counted at noon on each month's last Friday.\n",
    format_rows(List.filled_by(series.months, month => month_cells(month, trials, extras))),
    "The aisles at the last count: x is abandoned, # is in use and . is free.\n",
    format_rows(aisle_rows(study.garage, outcome, series.months - 1)),
  ]

  removals = trials.sum(trial => trial.months.sum(month => month.tally.removals))
  sections.join("\n")
    + warnings(study, series, [Played { rounds_name: plan.rounds_name, removals }])
}

fn month_cells(month: Int, trials: [Trial], extras: Extras) -> List<Cell> {
  tally = Tally.total(trials.map(trial => trial.months[month].tally))
  aisles = trials.flat_map(trial => trial.months[month].census.aisles)
  leftovers = Leftovers.total(trials.map(trial => trial.months[month].leftovers))
  var cells: List<Cell> = [
    figure("", "month", "{month + 1}"),
    figure(
      "bikes",
      "inside",
      mean(aisles.sum(aisle => aisle.in_use + aisle.abandoned), trials.size),
    ),
    figure("of them", "abandoned", mean(aisles.sum(aisle => aisle.abandoned), trials.size)),
    figure("missed", "trains", mean(tally.missed_trains, trials.size)),
  ]

  cells += tally_cells(tally, trials.size, extras)
  if extras.has_limit { cells.push(overdue_cell(leftovers, trials.size)) }
  if extras.has_backlog {
    cells.push(figure("backlog", "left", mean(leftovers.backlog_left, trials.size)))
  }

  cells
}

// The picture keeps to the file's order, so it finds each aisle on the floor by its name.
fn aisle_rows(layout: Layout, outcome: Outcome, month: Int) -> List<List<Cell>> {
  var numbers = Map<Text, Int>()
  for number, aisle in outcome.floor.aisles { numbers[aisle.name] = number }
  layout.aisles.map(aisle => {
    number = numbers[aisle.name]
    aisle_cells(aisle, outcome.trials.map(trial => trial.months[month].census.aisles[number]))
  })
}

fn aisle_cells(aisle: AisleLayout, runs: [AisleUse]) -> List<Cell> {
  picture =
    bar(runs.sum(run => run.abandoned), runs.sum(run => run.in_use), aisle.spaces() * runs.size)
  var cells: List<Cell> = [label("aisle", aisle.name), label("spaces", picture)]
  for rack in Rack.all {
    free = mean(runs.sum(run => run.free.count(rack)), runs.size)
    cells.push(figure("free", rack.name, if aisle.racks().count(rack) == 0 { "-" } else { free }))
  }

  cells
}

const bar_width = 40

fn bar(abandoned: Int, in_use: Int, spaces: Int) -> Text {
  if spaces == 0 { return "" }
  crosses = rounded_ratio(abandoned * bar_width, spaces)
  taken = rounded_ratio((abandoned + in_use) * bar_width, spaces)
  "x".repeat(crosses) + "#".repeat(taken - crosses) + ".".repeat(bar_width - taken)
}

expect bar(10, 41, 100) == "xxxx################...................."
expect bar(0, 0, 0) == ""

expect [mean(0, 3), mean(1, 21), mean(1, 20), mean(2, 3), mean(199, 20)]
  == ["0.0", "<0.1", "0.1", "0.7", "10.0"]
