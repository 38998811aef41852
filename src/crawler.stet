// What a crawler asks for, and what robots.txt tells it. These terms are only for claims.
import ./address { Spelling, spelled }
import ./mirror { Edge }
import ./promises { Walk }
import ./routes { is_route }
import ./survey { Survey }

pub spec fn names_along(edges: [Edge], walk: [Int]) -> [[u8]] {
  walk.map(edge => if 0 <= edge < edges.size { edges[edge].name.bytes } else { [] })
}

// What a crawler asks for, if the base was typed in one spelling and the server lists names in
// another.
pub spec fn asked_for(base: [[u8]], names: [[u8]], typed: Spelling, listed: Spelling) -> [u8] {
  "/" + spelled(base, typed) + spelled(names, listed)
}

// The paths of some rules, for the claims that say that they exist.
pub spec data Paths { all: [[u8]] }

pub spec fn rule_lines(paths: [[u8]]) -> [u8] { paths.flat_map(path => "Disallow: " + path + "\n") }

// Whether `paths` has every spelling of the address at these names.
pub spec fn hides(paths: [[u8]], base: [[u8]], names: [[u8]]) -> Bool {
  every typed: Spelling, listed: Spelling { paths.has(asked_for(base, names, typed, listed)) }
}

pub spec fn is_spelling_of(path: [u8], base: [[u8]], names: [[u8]]) -> Bool {
  any typed: Spelling, listed: Spelling { path == asked_for(base, names, typed, listed) }
}

pub spec fn hides_every_route(paths: [[u8]], survey: Survey) -> Bool {
  edges = survey.scan.mirror.edges
  every route: Walk {
    if is_route(edges, survey.is_excluded, route.edges) {
      hides(paths, survey.traffic.base, names_along(edges, route.edges))
    }
  }
}

pub spec fn is_address_of_a_route(path: [u8], survey: Survey) -> Bool {
  edges = survey.scan.mirror.edges
  any route: Walk {
    is_route(edges, survey.is_excluded, route.edges)
      and is_spelling_of(path, survey.traffic.base, names_along(edges, route.edges))
  }
}

pub spec fn is_robots_txt(text: [u8], comments: [u8], paths: [[u8]]) -> Bool {
  text
    == comments
      + "User-agent: *\n"
      + if paths.size == 0 { "Disallow:\n" } else { rule_lines(paths) }
}
