// linktraps MIRROR [--counts FILE]... [--base ADDRESS] [--top N] [--robots] [--follow]
//   [--keep ADDRESS]...
import cli
import io
import system
import ./address
import ./counts { read_counts, try_opening }
import ./keep { kept_links, read_kept }
import ./promises { has_a_choice, has_loop, none_excluded }
import ./report { Style, report }
import ./robots { robots_txt }
import ./scan { scan }
import ./survey { Survey }
import ./traffic { Traffic }
import ./warnings {
  deserves_warning, name_gaps, name_outside_links, warn_about_base, warn_about_idle_keeps,
}

// Finds the folder links that let a crawler go around a mirror forever, and picks a few to hide.
// Exits with 0 if there's no loop, 1 if there is, and 2 on an error. With or without loops, it
// exits with 3 if some of the mirror was unreadable, or a link leads out of the mirror and
// there's no --follow.
data Options {
  mirror: cli.File,              // the folder that's served
  counts: List<cli.FileOrDash>,  // lines of a count and an address, as `uniq -c` prints them
  base: Text = "/",              // the address at which MIRROR is served
  top: Size = 5,                 // how many addresses to show for each exclusion
  robots: Bool,                  // print rules for robots.txt in place of the report
  follow: Bool,                  // also survey the folders outside MIRROR that its links lead to
  keep: List<Text>,              // exclude no link that this address passes through
}

Options is cli.Cli {
  mirror as "MIRROR", counts as "--counts FILE", base as "--base ADDRESS", keep as "--keep ADDRESS"
}

table Outcome | exit_code: u8 {
  no_loops    | 0
  loops       | 1
  failed      | 2
  incomplete  | 3
}

fn outcome_of(survey: Survey) -> Outcome {
  if not survey.scan.is_complete() { return :incomplete }
  if survey.regions.is_empty() { :no_loops } else { :loops }
}

fn run(options: Options, take base: List<Text>) -> Outcome {
  // So what's proved of the two texts is true of the output, for the mirror that was scanned.
  claim if succeeds and options.robots {
    any robots_txt(_) returned text { io.printed() == text.bytes }
  }

  claim if succeeds and not options.robots {
    any report(_, _) returned text { io.printed() == text.bytes }
  }

  claim before robots_txt(shown) {
    any scan(_, _, _) returned found { identical(shown.scan, found) }
  }

  claim before report(shown, _) {
    any scan(_, _, _) returned found { identical(shown.scan, found) }
  }

  // And for the addresses that were to be kept.
  claim before read_kept(arguments, _) { arguments == options.keep }
  claim before scan(_, _, to_trace) {
    any read_kept(_, _) returned kept { to_trace == kept.map(each => each.names) }
  }

  claim before robots_txt(shown) {
    any read_kept(_, _) returned kept { shown.kept == kept }
  }

  claim before report(shown, _) {
    any read_kept(_, _) returned kept { shown.kept == kept }
  }

  // If no choice would do, there's no output at all.
  claim every scan(_, _, _) returned found {
    every read_kept(_, _) returned kept {
      has_a_choice(found.mirror, kept_links(found, kept)) or (fails and io.printed() == "".bytes)
    }
  }

  // This is a step toward main's claims on the exit code.
  claim if succeeds {
    every scan(_, _, _) returned found {
      result is not :failed
        and (result is :incomplete)
          == not (found.gaps.is_empty() and found.outside_links.is_empty())
        and (result is :incomplete
          or (result is :loops) == has_loop(found.mirror.edges, none_excluded(found.mirror.edges)))
    }
  }

  // The warning is given exactly when it's deserved and there's no error, and it comes last.
  claim (warn_about_base called)
    == (succeeds and any Survey.new(_, _, _) returned survey { deserves_warning(survey) })
  claim before io.print_error(_) { warn_about_base never returned _ }

  // The kept addresses are read and the counts are tried first, so that a typing slip doesn't
  // waste a long scan.
  kept = read_kept(options.keep, base)
  try_opening(options.counts)

  found = scan(options.mirror.path(), options.follow, kept.map(each => each.names))
  var traffic = Traffic.new(base)
  read_counts(options.counts, found.mirror, edit traffic)
  warn_about_idle_keeps(found, kept)

  // The gaps are named even if a folder is stranded, since its way in may be behind one.
  name_gaps(found.gaps)
  survey = Survey.new(found, traffic, kept)
  name_outside_links(survey)
  style = Style { has_counts: not options.counts.is_empty(), max_addresses: options.top }
  output = if options.robots { robots_txt(survey) } else { report(survey, style) }
  io.with_stdout(add => add(output))

  // This waits for the output, since losing that is an error.
  if survey.counts_missed_every_link() { warn_about_base() }
  outcome_of(survey)
}

fn main() -> u8 {
  // A script can trust exit codes 0 and 1 to mean that the whole mirror was read and that no link
  // out of it was left unfollowed, and to say whether it has a loop.
  claim if result <= 1 {
    every scan(_, _, _) returned found {
      found.gaps.is_empty()
        and found.outside_links.is_empty()
        and (result == 1) == has_loop(found.mirror.edges, none_excluded(found.mirror.edges))
    }
  }

  // Nor are they given without a survey, except by `cli.report` for --help.
  claim if result <= 1 { scan(_, _, _) returned _ or cli.report called }

  // If no choice would do, it ends with 2.
  claim every scan(_, _, _) returned found {
    every read_kept(_, _) returned kept {
      has_a_choice(found.mirror, kept_links(found, kept)) or result == 2
    }
  }

  // Unless it ends in an error, a survey gives 3 exactly when it's incomplete.
  claim (result == 3)
    == (run returned _ and any scan(_, _, _) returned found {
      not found.gaps.is_empty() or not found.outside_links.is_empty()
    })

  options = cli.read<Options>("linktraps") catch e { return cli.report(e) }
  base = address.parse(system.raw_name_bytes(options.base))
    else return cli.report(cli.invalid("linktraps", "--base has to be an address, such as /pub/"))

  outcome = run(options, base.names) catch e {
    return io.report(Outcome.failed.exit_code, "linktraps: {e}")
  }

  outcome.exit_code
}
