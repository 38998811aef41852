part of promises

// Whether a folder is the top, or has an open edge from a higher one among the first `count` edges.
spec fn has_way_down_to(
  edges: [Edge],
  is_excluded: [Bool],
  heights: [Int],
  folder: Int,
  count: Int,
) -> Bool {
  folder == top or any at in 0..count {
    at < edges.size
      and is_excluded.get(at) == false
      and edges[at].to == folder
      and edges[at].from < heights.size
      and edges[at].to < heights.size
      and heights[edges[at].from] > heights[edges[at].to]
  }
}

proof fn comes_from_the_top(
  edges: [Edge],
  is_excluded: [Bool],
  heights: [Int],
  ceiling: Int,
  folder: Int,
) {
  require is_excluded.size == edges.size, 0 <= folder < heights.size
  require every height in heights { height <= ceiling }
  require every each in 0..heights.size {
    has_way_down_to(edges, is_excluded, heights, each, edges.size)
  }

  claim is_reachable(edges, is_excluded, folder)
  decreases ceiling - heights[folder]

  if folder != top {
    prove every at in 0..edges.size {
      if not is_excluded[at]
          and edges[at].to == folder
          and edges[at].from < heights.size
          and heights[edges[at].from] > heights[folder] {
        is_reachable(edges, is_excluded, folder)
      }
    } by {
      if edges[at].from < heights.size and heights[edges[at].from] > heights[folder] {
        comes_from_the_top(edges, is_excluded, heights, ceiling, edges[at].from)
        if not is_excluded[at] { one_edge_further(edges, is_excluded, at) }
      }
    }
  }
}

proof fn one_edge_further(edges: [Edge], is_excluded: [Bool], at: Int) {
  require is_excluded.size == edges.size, 0 <= at < edges.size, not is_excluded[at]
  require is_reachable(edges, is_excluded, edges[at].from)
  claim is_reachable(edges, is_excluded, edges[at].to)

  prove every walk: Walk {
    if leads_to(edges, is_excluded, walk.edges, edges[at].from) {
      leads_to(edges, is_excluded, Walk { edges: walk.edges + [at] }.edges, edges[at].to)
    }
  }
}
