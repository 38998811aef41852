// The routes by which a crawler can still come to an excluded link.
import ./mirror { Edge, Mirror, top }
import ./promises { Walk, leads_to }

part proofs/routes

// A walk from the top by open edges, and then across one that's excluded.
pub spec fn is_route(edges: [Edge], is_excluded: [Bool], route: [Int]) -> Bool {
  link = route.last() else return false
  0 <= link < edges.size
    and leads_to(edges, is_excluded, route[..route.size - 1], edges[link].from)
    and is_excluded[link]
}

// Returns none if the routes have more than `max_edges` edges in all, since there may be billions.
pub fn find_routes(mirror: Mirror, is_excluded: [Bool], max_edges: Size) -> List<List<Int>>? {
  require is_excluded.size == mirror.edges.size
  claim if result is some(routes) {
    (every route in routes { is_route(mirror.edges, is_excluded, route) }) and every route: Walk {
      if is_route(mirror.edges, is_excluded, route.edges) { routes.has(route.edges) }
    }
  }

  edges = mirror.edges
  ways_in = open_ways_in(mirror, is_excluded)
  var routes = List<List<Int>>(), edge_count = 0
  for link in 0..edges.size {
    if not is_excluded[link] { continue }

    // Walks back from the link in every way. The open edges have no loop, so each ends at the top.
    var trail: List<Branch> = [Branch { edge: link }]
    while trail.last() is some(branch) {
      // Each route to this link or an earlier one has been found, or the search will come to it.
      invariant every route: Walk {
        if is_route(edges, is_excluded, route.edges) and route.edges[route.edges.size - 1] <= link {
          routes.has(route.edges) or is_ahead(edges, ways_in, trail, route.edges)
        }
      }

      if edges[branch.edge].from == top {
        edge_count += trail.size
        if edge_count > max_edges { return none }
        routes.push(route_of(trail))
      }

      advance(edit trail, edges, is_excluded, ways_in)
    }
  }

  routes
}

// Lists the open edges that lead to each folder.
fn open_ways_in(mirror: Mirror, is_excluded: [Bool]) -> List<List<Int>> {
  require is_excluded.size == mirror.edges.size
  claim lists_ways_in(mirror.edges, is_excluded, result, mirror.edges.size)

  var ways_in = List.filled(mirror.folder_count(), List<Int>())
  for at, edge in mirror.edges {
    if not is_excluded[at] { ways_in[edge.to].push(at) }
  }

  ways_in
}

// An edge of a route, and how many of the ways to its folder have been tried. A trail of them
// begins with the link.
data Branch { edge: Int, tried: Size = 0 }

fn route_of(trail: [Branch]) -> List<Int> {
  claim result.size == trail.size and agrees(trail, result, trail.size - 1)

  trail.reversed().map(branch => branch.edge)
}

// Goes back by the next way that hasn't been tried, or if there's none, gives up the last edge.
fn advance(edit trail: List<Branch>, edges: [Edge], is_excluded: [Bool], ways_in: [List<Int>]) {
  proved require trail.size > 0 and is_trail(edges, is_excluded, trail)
  proved require lists_ways_in(edges, is_excluded, ways_in, edges.size)
  claim is_trail(edges, is_excluded, trail)
  claim every route: Walk {
    if is_route(edges, is_excluded, route.edges)
        and is_ahead(edges, ways_in, old trail, route.edges) {
      is_ahead(edges, ways_in, trail, route.edges)
        or (route.edges.size == (old trail).size
          and agrees(old trail, route.edges, (old trail).size - 1))
    }
  }

  spec before = trail
  last = trail.size - 1
  if ways_in[edges[trail[last].edge].from].get(trail[last].tried) is some(edge) {
    trail[last].tried += 1
    trail.push(Branch { edge })
  } else {
    _ = trail.pop()
  }

  prove every route: Walk {
    if is_route(edges, is_excluded, route.edges) and is_ahead(edges, ways_in, before, route.edges) {
      is_ahead(edges, ways_in, trail, route.edges)
        or (route.edges.size == before.size and agrees(before, route.edges, last))
    }
  } by {
    no_route_is_skipped(edges, is_excluded, ways_in, before, trail, route.edges)
  }
}
