// What a crawler asks for, and what robots.txt tells it. These terms are only for claims.
import system
import ./address { Spelling, spelled, spelled_name }
import ./mirror { Edge, has_distinct_names }
import ./promises { Walk, is_crawl, is_loop, is_walk }
import ./routes { is_route }
import ./survey { Survey }

part proofs/crawler

pub spec fn names_along(edges: [Edge], walk: [Int]) -> [[u8]] {
  walk.map(edge => if 0 <= edge < edges.size { edges[edge].name.bytes } else { [] })
}

// Where a crawl began. The first `depth` names of its addresses were typed in one spelling, and the
// server lists the rest in another.
pub spec data Start { depth: Int, typed: Spelling, listed: Spelling }

// What a crawler asks for, to get the folder at these names from the top of the site.
pub spec fn asked_for(names: [[u8]], start: Start) -> [u8] {
  depth = start.depth.clamp(0, names.size)
  "/" + spelled(names[..depth], start.typed) + spelled(names[depth..], start.listed)
}

// The paths of some rules, for the claims that say that they exist.
pub spec data Paths { all: [[u8]] }

pub spec fn rule_lines(paths: [[u8]]) -> [u8] { paths.flat_map(path => "Disallow: " + path + "\n") }

// Whether `paths` has every spelling of the address at these names.
pub spec fn hides(paths: [[u8]], names: [[u8]]) -> Bool {
  every start: Start { paths.has(asked_for(names, start)) }
}

pub spec fn is_spelling_of(path: [u8], names: [[u8]]) -> Bool {
  any start: Start { path == asked_for(names, start) }
}

pub spec fn hides_every_route(paths: [[u8]], survey: Survey) -> Bool {
  edges = survey.scan.mirror.edges
  every route: Walk {
    if is_route(edges, survey.is_excluded, route.edges) {
      hides(paths, survey.traffic.base + names_along(edges, route.edges))
    }
  }
}

pub spec fn is_address_of_a_route(path: [u8], survey: Survey) -> Bool {
  edges = survey.scan.mirror.edges
  any route: Walk {
    is_route(edges, survey.is_excluded, route.edges)
      and is_spelling_of(path, survey.traffic.base + names_along(edges, route.edges))
  }
}

pub spec fn is_robots_txt(text: [u8], comments: [u8], paths: [[u8]]) -> Bool {
  text
    == comments
      + "User-agent: *\n"
      + if paths.size == 0 { "Disallow:\n" } else { rule_lines(paths) }
}

pub spec fn has_exact_rules(paths: [[u8]], survey: Survey) -> Bool {
  hides_every_route(paths, survey) and every path in paths { is_address_of_a_route(path, survey) }
}

// RFC 9309 matches a rule as a prefix, if it has no wildcard.
pub spec fn is_forbidden(paths: [[u8]], address: [u8]) -> Bool {
  any path in paths { path.is_prefix_of(address) }
}

// A crawler that obeys the rules never comes back to a folder that it has passed.
pub proof fn obedient_crawls_end(paths: [[u8]], survey: Survey, walk: [Int], start: Start) {
  spec edges = survey.scan.mirror.edges
  spec names = survey.traffic.base + names_along(edges, walk)

  require has_exact_rules(paths, survey), is_crawl(edges, walk)
  require not is_forbidden(paths, asked_for(names, start))

  claim is_walk(edges, survey.is_excluded, walk)
  claim every last in 0..walk.size {
    every first in 0..=last { edges[walk[first]].from != edges[walk[last]].to }
  }

  if walk.find_where(edge => survey.is_excluded.get(edge) == true) is some(at) {
    spec route = Walk { edges: walk[..at + 1] }.edges
    spec hidden = survey.traffic.base + names_along(edges, route)
    prove paths.has(asked_for(hidden, start))
    prove hidden == names[..hidden.size]
    addresses_grow(names, hidden.size, start)
  }

  prove every last in 0..walk.size {
    every first in 0..=last { edges[walk[first]].from != edges[walk[last]].to }
  } by {
    prove not is_loop(edges, survey.is_excluded, Walk { edges: walk[first..last + 1] }.edges)
  }
}

// Where a crawler comes without crossing an excluded link, no rule hides the folder or a file in
// it.
pub proof fn no_other_file_is_hidden(
  paths: [[u8]],
  survey: Survey,
  walk: [Int],
  file: [u8],
  start: Start,
) {
  spec edges = survey.scan.mirror.edges
  spec base = survey.traffic.base
  spec address = asked_for(base + names_along(edges, walk), start) + file

  require has_exact_rules(paths, survey), has_distinct_names(edges), not file.has('/')
  require is_crawl(edges, walk), is_walk(edges, survey.is_excluded, walk)

  claim not is_forbidden(paths, address)

  prove every route: Walk, rule_start: Start {
    if is_route(edges, survey.is_excluded, route.edges) {
      not asked_for(base + names_along(edges, route.edges), rule_start).is_prefix_of(address)
    }
  } by {
    spec rule = names_along(edges, route.edges)
    if asked_for(base + rule, rule_start).is_prefix_of(address) {
      prefix_has_same_names(base + rule, rule_start, base + names_along(edges, walk), start, file)
      same_names_same_edges(edges, route.edges, walk, route.edges.size - 1)
    }
  }
}

// No name can put a wildcard or a comment in a rule, or begin another line.
pub proof fn rules_are_literal(paths: [[u8]], survey: Survey) {
  require has_exact_rules(paths, survey)
  claim every path in paths { is_literal(path) }

  spec edges = survey.scan.mirror.edges
  prove every route: Walk, start: Start {
    is_literal(asked_for(survey.traffic.base + names_along(edges, route.edges), start))
  } by {
    address_is_literal(survey.traffic.base + names_along(edges, route.edges), start)
  }
}

pub spec fn is_literal(path: [u8]) -> Bool {
  every byte in path { byte is '!'..='~' and byte is not '*' | '$' | '#' | '?' }
}
