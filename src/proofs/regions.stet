part of regions

// No edge leads to a higher label.
spec fn never_climbs(edges: [Edge], labels: [u32]) -> Bool {
  every edge in edges {
    edge.from < labels.size and edge.to < labels.size and labels[edge.from] >= labels[edge.to]
  }
}

proof fn walk_never_climbs(edges: [Edge], labels: [u32], walk: [Int], first: Int, last: Int) {
  require never_climbs(edges, labels), is_walk(edges, none_excluded(edges), walk)
  require 0 <= first <= last < walk.size
  claim labels[edges[walk[first]].from] >= labels[edges[walk[last]].from]
  claim labels[edges[walk[first]].to] >= labels[edges[walk[last]].to]
  decreases last

  if first < last { walk_never_climbs(edges, labels, walk, first, last - 1) }
}

// A loop comes back to the label that it left, so it has that label all the way around.
proof fn loop_is_in_a_component(
  mirror: Mirror,
  labels: [u32],
  by_label: Map<u32, List<Int>>,
  walk: [Int],
) {
  require never_climbs(mirror.edges, labels),
    is_loop(mirror.edges, none_excluded(mirror.edges), walk)
  require every at in 0..mirror.edges.size { lists_inner_link(by_label, mirror.edges, labels, at) }
  claim by_label.get(labels[mirror.edges[walk[0]].from]) is some(links)
    and has_links_of(links, mirror.edges, walk)

  spec label = labels[mirror.edges[walk[0]].from]
  prove every i in 0..walk.size {
    labels[mirror.edges[walk[i]].from] == label
      and labels[mirror.edges[walk[i]].to] == label
      and lists_inner_link(by_label, mirror.edges, labels, walk[i])
  } by {
    walk_never_climbs(mirror.edges, labels, walk, i, walk.size - 1)
  }
}
