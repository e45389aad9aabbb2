// The command line: its options, its messages and its exit codes.
import cli
import io
import system
import ./all_pairs { Ranking }
import ./days_off { DayOff, DaysOff }
import ./effects { Weights }
import ./inputs { Inputs }
import ./pair_table
import ./plan { Limits }
import ./ranking { Criterion }
import ./read_season { Roster, parents_file }
import ./report
import ./season { ParentIndex, Season }
import ./sheet { Mistake }

// Compares every pair of tulip parents, and chooses a season's crosses. FOLDER holds parents.csv,
// genotypes.csv, effects.csv and incompatible.csv.
data Options {
  weights: List<(Text, i32)>,  // count a trait N times, and not once
  command: Command,
} where by_trait(weights).size == weights.size, "--weight names a trait twice"

type Command =
  | plan(folder: cli.File, PlanOptions)    // choose the crosses, and the days to collect pollen
  | pairs(folder: cli.File, PairsOptions)  // print every pair's scores as CSV, best first
  // list all of one pair's complementary segments
  | explain(folder: cli.File, parent: Text, partner: Text)

data PlanOptions {
  crosses: Size?,  // stop at this many, even if there are blooms left
  per_parent: Size?,  // put no parent in more crosses than this, in both roles together
  days_off: List<DayOff>,  // plan no work on this date, or on this weekday, such as sunday
  rank_by: Criterion = :potential,  // the score that orders the pairs
}

data PairsOptions {
  rank_by: Criterion = :potential,  // the score that orders the pairs
}

Options is cli.Cli { weights as "-w --weight TRAIT=N", command as "COMMAND" }

PlanOptions is cli.Cli {
  crosses as "-n --crosses N",
  per_parent as "--per-parent N",
  days_off as "--day-off DAY",
  rank_by as "--rank-by"
}

PairsOptions is cli.Cli { rank_by as "--rank-by" }

data UsageError { message: Text }

fn by_trait(weights: [(Text, i32)]) -> Weights {
  Map.of(weights, ((name, weight)) => (Text(name.trim()), weight))
}

fn print_plan(folder: Path, weights: Weights, options: PlanOptions) {
  Inputs { season: listed, genetics, .. } = Inputs.read(folder, weights)
  season = Season { ..listed, days_off: DaysOff.of(options.days_off) }
  limits = Limits { crosses: options.crosses, per_parent: options.per_parent }
  crosses = plan.make(season, genetics, options.rank_by, limits)
  io.with_stdout(add => report.write_plan(season, genetics, crosses, options.rank_by, add))
}

fn print_pairs(folder: Path, weights: Weights, options: PairsOptions) {
  Inputs { season, genetics, .. } = Inputs.read(folder, weights)
  pair_table.write(season, genetics, Ranking.of(genetics, options.rank_by))
}

fn print_explanation(folder: Path, weights: Weights, parent: Str, partner: Str) {
  if parent == partner { fail UsageError { message: "name two different parents" } }
  Inputs { season, roster, genetics } = Inputs.read(folder, weights)
  text = report.explanation(season, genetics, named(roster, parent), named(roster, partner))
  io.with_stdout(add => add(text))
}

fn named(roster: Roster, name: Str) -> ParentIndex {
  roster.find(name) else fail UsageError { message: "\"{name}\" isn't in {parents_file}" }
}

fn run(options: Options) {
  weights = by_trait(options.weights)
  match options.command {
    :plan(folder, plan_options) => print_plan(folder.path(), weights, plan_options)
    :pairs(folder, pairs_options) => print_pairs(folder.path(), weights, pairs_options)
    :explain(folder, parent, partner) => {
      print_explanation(folder.path(), weights, parent.trim(), partner.trim())
    }
  }
}

fn main() -> u8 {
  options = cli.read<Options>("tulip-cross") catch e { return cli.report(e) }
  run(options) catch failure {
    return match failure {
      Mistake(mistake) => io.report(1, "tulip-cross: {system.unquoted_line(mistake.describe())}")
      UsageError(usage) => io.report(2, "tulip-cross: {system.unquoted_line(usage.message)}")
      // A reader such as `head` has all that it wants, so this ends quietly, as other tools do.
      io.Error(error) if error.reason is :closed => 141
      io.Error(error) => io.report(2, "tulip-cross: {error}")
    }
  }

  0
}
