// The command line. Only this module reads or writes anything.
import cli
import io
import system
import ./clearing
import ./comparison
import ./garage { Garage }
import ./layout { PositiveAmount }
import ./report
import ./search { Search }
import ./simulation { Simulation }
import ./study { Mistake, Study, without }
import ./trial { Months, Series, Trial }

// Simulates months of mornings in a station's bicycle garage, and ranks the study's signs and
// clearing rounds by the number of trains missed.
data Options {
  study: cli.File,           // a JSON file of aisles, trains, riders, signs and rounds
  signs: Text?,              // show one plan month by month, with these signs or "none"
  rounds: Text?,             // the same, with these rounds or "none"
  months: Months = 6,        // how many months of 28 days each run lasts
  runs: PositiveAmount = 8,  // how many times to play them, each with new riders
  seed: Int = 1,             // the same seed brings the same riders
}

Options is cli.Cli {
  study as "STUDY", signs as "--signs NAME", rounds as "--rounds NAME"
}

// Nothing goes round the functions whose claims say how a bike is parked, collected, tagged, moved
// and removed.
claim never uses Garage.park except [Search.step]
claim never uses Garage.collect except [Simulation.run_next_event]
claim never uses Garage.tag except [clearing.tag_idle_bikes]
claim never uses clearing.tag_idle_bikes except [Simulation.send_staff]
claim never uses Garage.remove_if_overdue except [clearing.remove_overdue_bikes]
claim never uses clearing.remove_overdue_bikes except [Simulation.send_staff]
claim never uses Garage.move_bike except [clearing.wheel_in]
claim never uses clearing.wheel_in except [clearing.move_tagged_bikes]
claim never uses clearing.move_tagged_bikes except [Simulation.send_staff]
claim never uses Simulation.send_staff except [Trial.play]

// With no clock or other port to draw on, the same file and options always give the same report.
fn make_report(source: [u8], options: Options) -> Text uses nothing {
  study = Study.parse(source)
  series = Series { months: options.months, runs: options.runs, seed: options.seed }
  if options.signs is none and options.rounds is none {
    return report.ranking(study, series, comparison.rank_plans(study, series))
  }

  plan = study.find_plan(options.signs else without, options.rounds else without)
  report.close_up(study, series, plan, series.play(study, plan))
}

fn main() -> u8 {
  options = cli.read<Options>("garage") catch e { return cli.report(e) }
  text = make_report(io.read(options.study.path()), options) catch e {
    return match e {
      Mistake(mistake) => io.report(2, "garage: {system.unquoted_line(mistake.message)}")
      io.Error(reason) => io.report(2, "garage: {reason}")
    }
  }

  io.with_stdout(add => add(text)) catch e { return io.report(3, "garage: output was lost: {e}") }

  0
}
