// linktraps MIRROR
import cli
import io
import ./report { report }
import ./scan { scan }
import ./survey { Survey }

// Finds the folder links that let a crawler go around a mirror forever.
data Options { mirror: cli.File }

Options is cli.Cli { mirror as "MIRROR" }

table Outcome | exit_code: u8 {
  no_loops    | 0
  loops       | 1
  failed      | 2
  incomplete  | 3
}

fn outcome_of(survey: Survey) -> Outcome {
  if not survey.scan.gaps.is_empty() { return :incomplete }
  if survey.regions.is_empty() { :no_loops } else { :loops }
}

fn run(options: Options) -> Outcome {
  survey = Survey.new(scan(options.mirror.path()))
  for gap in survey.scan.gaps { io.print_error("linktraps: not surveyed: {gap}") }
  io.with_stdout(add => add(report(survey)))
  outcome_of(survey)
}

fn main() -> u8 {
  options = cli.read<Options>("linktraps") catch e { return cli.report(e) }
  outcome = run(options) catch e { return io.report(Outcome.failed.exit_code, "linktraps: {e}") }
  outcome.exit_code
}
