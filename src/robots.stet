// The exclusions as rules for robots.txt.
//
// A rule hides an address, and not a link. With latest -> v2, hiding /v2/manual/ leaves the same
// link open as /latest/manual/. So each link gets a rule for every address that still leads to it.
import ./address
import ./mirror { top }
import ./survey { Survey }

// RFC 9309 lets a crawler ignore the rest, which would leave loops open. It also bounds the work,
// since a few dozen links can give a folder billions of addresses.
const max_bytes = 500 * 1024

pub data TooManyRules {}

TooManyRules is Shown {
  fn text(self) -> LogLine {
    "the rules would pass the 500 KiB of robots.txt that crawlers read: run without --robots for the list of links"
  }
}

pub fn robots_txt(survey: Survey) -> Text {
  // The number is RFC 9309's, and is written out so that a slip in `max_bytes` can't change it.
  claim if succeeds { result.size <= 512_000 }

  mirror = survey.scan.mirror
  var ways_in = List.filled(mirror.folder_count(), List<Int>())
  for at, edge in mirror.edges {
    if not survey.is_excluded[at] { ways_in[edge.to].push(at) }
  }

  var out = caveats(survey) + "User-agent: *\n"
  for link, is_excluded in survey.is_excluded {
    if is_excluded { add_rules(edit out, survey, ways_in, link) }
  }

  if survey.regions.is_empty() { add_line(edit out, "Disallow:") }
  out
}

fn caveats(survey: Survey) -> Text {
  var out = ""
  if not survey.scan.gaps.is_empty() {
    out.add("# Incomplete: part of the mirror couldn't be read.\n")
  }

  if not survey.scan.outside_links.is_empty() {
    out.add("# Links that lead out of the mirror weren't surveyed.\n")
  }

  out
}

// An edge of an address, and how many of the ways to its folder have been tried.
data Branch { edge: Int, tried: Size = 0 }

// Walks back from the link in every way. The open edges have no loop, so each way ends at the top.
fn add_rules(edit out: Text, survey: Survey, ways_in: [List<Int>], link: Int) {
  edges = survey.scan.mirror.edges
  var trail: List<Branch> = [Branch { edge: link }]
  while trail.last() is some(branch) {
    folder = edges[branch.edge].from
    if folder == top {
      names = trail.reversed().map(step => edges[step.edge].name)
      for path in spellings(survey.traffic.base, names) { add_line(edit out, "Disallow: {path}") }
    }

    if ways_in[folder].get(branch.tried) is some(edge) {
      trail[trail.size - 1].tried += 1
      trail.push(Branch { edge })
    } else {
      _ = trail.pop()
    }
  }
}

// Some servers list c++ as c%2B%2B, and crawlers needn't treat the two as the same. The base is
// typed by whoever starts the crawl, so it may be spelled one way and the rest the other.
fn spellings(base: [Text], names: [Text]) -> List<Text> {
  var paths = List<Text>()
  for start in [address.spell(base), address.spell_escaped(base)] {
    paths.push_unique("/{start}{address.spell(names)}")
    paths.push_unique("/{start}{address.spell_escaped(names)}")
  }

  paths
}

fn add_line(edit out: Text, line: Str) {
  out.add("{line}\n")
  if out.size > max_bytes { fail TooManyRules {} }
}
