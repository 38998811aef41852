part of routes

// Whether `ways_in` has the open ones among the first `count` edges, each under its end.
spec fn lists_ways_in(
  edges: [Edge],
  is_excluded: [Bool],
  ways_in: [List<Int>],
  count: Int,
) -> Bool {
  is_excluded.size == edges.size
    and 0 <= count <= edges.size
    and (every edge in edges { edge.from < ways_in.size and edge.to < ways_in.size })
    and (every at in 0..count { is_excluded[at] or ways_in[edges[at].to].has(at) })
    and every folder, ways in ways_in {
      every way in ways {
        0 <= way < count and not is_excluded[way] and edges[way].to == folder
      }
    }
}

// An excluded edge, and then open edges that each lead to the one before.
spec fn is_trail(edges: [Edge], is_excluded: [Bool], trail: [Branch]) -> Bool {
  is_excluded.size == edges.size
    and (every at, branch in trail {
      0 <= branch.edge < edges.size and is_excluded[branch.edge] == (at == 0)
    })
    and every at in 1..trail.size { edges[trail[at].edge].to == edges[trail[at - 1].edge].from }
}

// Whether the route ends with the trail's edges, as far back as `depth`.
spec fn agrees(trail: [Branch], route: [Int], depth: Int) -> Bool {
  depth < trail.size
    and depth < route.size
    and every at in 0..=depth { route[route.size - 1 - at] == trail[at].edge }
}

// The route is the trail itself, or leaves it at `depth` by a way that hasn't been tried.
spec fn waits_at(
  edges: [Edge],
  ways_in: [List<Int>],
  trail: [Branch],
  route: [Int],
  depth: Int,
) -> Bool {
  if depth < 0 or not agrees(trail, route, depth) { return false }
  if route.size == depth + 1 { return trail.size == depth + 1 }
  edge = edges.get(trail[depth].edge) else return false
  ways = ways_in.get(edge.from) else return false
  any way in trail[depth].tried..ways.size { ways[way] == route[route.size - 2 - depth] }
}

// Whether the search has yet to come to this route.
spec fn is_ahead(edges: [Edge], ways_in: [List<Int>], trail: [Branch], route: [Int]) -> Bool {
  any depth in 0..trail.size { waits_at(edges, ways_in, trail, route, depth) }
}

// What `advance` does to a trail.
spec fn is_next(edges: [Edge], ways_in: [List<Int>], before: [Branch], after: [Branch]) -> Bool {
  last = before.size - 1
  branch = before.last() else return false
  edge = edges.get(branch.edge) else return false
  ways = ways_in.get(edge.from) else return false
  if branch.tried >= ways.size { return after == before[..last] }
  after.size == before.size + 1
    and (every at in 0..last { after[at] == before[at] })
    and after[last].edge == branch.edge
    and after[last].tried == branch.tried + 1
    and after[last + 1].edge == ways[branch.tried]
    and after[last + 1].tried == 0
}

proof fn no_route_is_skipped(
  edges: [Edge],
  is_excluded: [Bool],
  ways_in: [List<Int>],
  before: [Branch],
  after: [Branch],
  route: [Int],
) {
  require lists_ways_in(edges, is_excluded, ways_in, edges.size),
    is_route(edges, is_excluded, route)
  require is_next(edges, ways_in, before, after), is_ahead(edges, ways_in, before, route)
  claim is_ahead(edges, ways_in, after, route)
    or (route.size == before.size and agrees(before, route, before.size - 1))
}
