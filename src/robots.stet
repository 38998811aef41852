// The exclusions as rules for robots.txt.
//
// A rule hides an address, and not a link. With latest -> v2, hiding /v2/manual/ leaves the same
// link open as /latest/manual/. So each link gets a rule for every address that still leads to it.
import ./address { Spelling, has_one_spelling, spell }
import ./crawler {
  Paths, Start, asked_for, one_spelling_adds_nothing, has_exact_rules, hides, hides_every_route,
  is_address_of_a_route, is_robots_txt, is_spelling_of, names_along, rule_lines,
}
import ./promises { Walk }
import ./routes { find_routes }
import ./survey { Survey }

// RFC 9309 lets a crawler ignore the rest, which would leave loops open. It also bounds the work,
// since a few dozen links can give a folder billions of addresses.
const max_bytes = 500 * 1024

pub data TooManyRules {}

TooManyRules is Shown {
  fn text(self) -> LogLine {
    "the rules would pass the 500 KiB of robots.txt that crawlers read: run without --robots for the list of links"
  }
}

pub fn robots_txt(survey: Survey) -> Text {
  // The number is RFC 9309's, and is written out so that a slip in `max_bytes` can't change it.
  claim if succeeds { result.size <= 512_000 }
  claim if succeeds {
    any paths: Paths {
      is_robots_txt(result, caveats(survey), paths.all) and has_exact_rules(paths.all, survey)
    }
  }

  heading = caveats(survey) + "User-agent: *\n"
  rules = rules_for(survey, room: max_bytes - heading.size)
  heading + if rules.lines.is_empty() { "Disallow:\n" } else { rules.lines }
}

fn caveats(survey: Survey) -> Text {
  var out = ""
  if not survey.scan.gaps.is_empty() {
    out.add("# Incomplete: part of the mirror couldn't be read.\n")
  }

  if not survey.scan.outside_links.is_empty() {
    out.add("# Links that lead out of the mirror weren't surveyed.\n")
  }

  out
}

// The Disallow lines so far, which may take up to `room` bytes.
type Rules { room: Size, lines: Text = "", paths: ProofOnly<List<Text>> = proof_only([]) }
  claim @lines == rule_lines(@paths) and @lines.size <= @room
  claim (@lines.size == 0) == (@paths.size == 0)

fn Rules.add(edit self, path: Str) {
  claim @room == old @room
  claim if succeeds { @paths == old @paths + [path] }

  line = "Disallow: {path}\n"
  if @lines.size + line.size > @room { fail TooManyRules {} }
  @lines.add(line)
  @paths = proof_only(@paths + [path])
}

// Some servers list c++ as c%2B%2B, and crawlers needn't treat the two as the same. A crawl may
// start in any folder, whose address may be typed one way while the rest is listed the other.
fn spellings(names: [Text]) -> List<Text> {
  claim hides(result, names)
  claim every path in result { is_spelling_of(path, names) }

  var paths = List<Text>()
  for depth in 0..names.size + 1 {
    // Every crawl that starts above this depth is covered.
    invariant every start: Start {
      if start.depth.clamp(0, names.size) < depth { paths.has(asked_for(names, start)) }
    }

    // Starting past a name with only one spelling gives the same addresses as starting before it.
    if depth > 0 and has_one_spelling(names[depth - 1]) {
      proof one_spelling_adds_nothing(paths, names, depth)
      continue
    }

    add_spellings(edit paths, names, depth)
  }

  paths
}

fn add_spellings(edit paths: List<Text>, names: [Text], depth: Size) {
  require depth <= names.size
  claim every path in old paths { paths.has(path) }
  claim every typed: Spelling, listed: Spelling {
    paths.has(asked_for(names, Start { depth, typed, listed }))
  }

  claim every path in paths { (old paths).has(path) or is_spelling_of(path, names) }

  for typed in Spelling.all {
    for listed in Spelling.all {
      path = "/{spell(names[..depth], typed)}{spell(names[depth..], listed)}"
      paths.push_unique(path)
    }
  }
}

fn Rules.hide(edit self, names: [Text]) {
  claim @room == old @room
  claim if succeeds { (old @paths).is_prefix_of(@paths) and hides(@paths, names) }

  claim if succeeds {
    every path in @paths { (old @paths).has(path) or is_spelling_of(path, names) }
  }

  paths = spellings(names)
  for path in paths { @add(path) }
}

fn rules_for(survey: Survey, room: Size) -> Rules {
  claim if succeeds {
    result.room == room and hides_every_route(result.paths, survey)
  }

  claim if succeeds {
    every path in result.paths { is_address_of_a_route(path, survey) }
  }

  edges = survey.scan.mirror.edges

  // Each edge of a route takes at least a byte of its rule.
  routes = find_routes(survey.scan.mirror, survey.is_excluded, max_edges: room)
    else fail TooManyRules {}
  var rules = Rules { room }
  for at, route in routes {
    invariant every done in routes[..at] {
      hides(rules.paths, survey.traffic.base + names_along(edges, done))
    }

    names = route.map(edge => edges[edge].name)
    prove names == names_along(edges, Walk { edges: route }.edges)
    rules.hide(copy survey.traffic.base + names)
  }

  rules
}
