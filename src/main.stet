// linktraps MIRROR
import cli
import io
import ./regions { find_regions }
import ./report { report }
import ./scan { scan }

// Finds the folder links that let a crawler go around a mirror forever.
data Options { mirror: cli.File }

Options is cli.Cli { mirror as "MIRROR" }

table Outcome | exit_code: u8 {
  no_loops    | 0
  loops       | 1
  failed      | 2
  incomplete  | 3
}

fn run(options: Options) -> Outcome {
  found = scan(options.mirror.path())
  for gap in found.gaps { io.print_error("linktraps: not surveyed: {gap}") }
  regions = find_regions(found.mirror)
  io.with_stdout(add => add(report(found, regions)))
  if not found.gaps.is_empty() {
    :incomplete
  } else if regions.is_empty() {
    :no_loops
  } else {
    :loops
  }
}

fn main() -> u8 {
  options = cli.read<Options>("linktraps") catch e { return cli.report(e) }
  outcome = run(options) catch e { return io.report(Outcome.failed.exit_code, "linktraps: {e}") }
  outcome.exit_code
}
