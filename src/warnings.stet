// What a run says on standard error, apart from an error that ends it.
import io
import system
import ./keep { KeptAddress }
import ./scan { Scan }
import ./survey { Survey }

pub fn name_gaps(gaps: [io.Error]) {
  for gap in gaps { io.print_error("linktraps: not surveyed: {gap}") }
}

pub fn name_outside_links(survey: Survey) {
  for link in survey.scan.outside_links {
    place = survey.address_of(link.path)
    io.print_error("linktraps: not surveyed: {place} leads out of the mirror")
  }
}

pub fn warn_about_idle_keeps(found: Scan, kept: [KeptAddress]) {
  for each in kept {
    if each.passes_no_link(found) {
      warning = system.unquoted_line("warning: {each.typed} passes through no folder link")
      io.print_error("linktraps: {warning}")
    }
  }
}

pub fn warn_about_base() {
  io.print_error(
    "linktraps: warning: no request passes through a folder link, so the counts didn't affect the choice: check --base"
  )
}

// When the warning about --base has to be given.
pub spec fn deserves_warning(survey: Survey) -> Bool {
  survey.traffic.total > 0
    and (any is_excluded in survey.is_excluded { is_excluded })
    and every link in 0..survey.scan.mirror.edges.size {
      survey.traffic.requests_through(link) == 0
    }
}
