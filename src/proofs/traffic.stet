part of traffic

spec fn end_of(edges: [Edge], walk: [Int]) -> Int {
  last = walk.last() else return top
  edge = edges.get(last) else return top
  edge.to
}

// Whether the address begins with this walk, and with no walk that's one edge longer.
spec fn goes_no_further(names: [[u8]], edges: [Edge], walk: [Int]) -> Bool {
  (walk.size == 0 or begins_with(names, edges, walk)) and every edge in edges {
    edge.from != end_of(edges, walk)
      or not (names_across(edges, walk) + [edge.name.bytes]).is_prefix_of(names)
  }
}

proof fn one_more_edge(names: [[u8]], edges: [Edge], walk: [Int], at: Int, edge: Int) {
  require is_crawl(edges, walk), 0 <= at < names.size, names_across(edges, walk) == names[..at]
  require 0 <= edge < edges.size,
    edges[edge].from == end_of(edges, walk),
    edges[edge].name == names[at]
  claim begins_with(names, edges, walk + [edge]) and passes_through(names, edges, edge)
  claim names_across(edges, walk + [edge])
    == names[..at + 1] + if edges[edge].kind is :link_above(way_down) { way_down } else { [] }
}

// An address that begins with a walk begins with each start of it.
proof fn begins_with_start(names: [[u8]], edges: [Edge], walk: [Int], size: Int) {
  require begins_with(names, edges, walk), 0 < size <= walk.size
  claim begins_with(names, edges, walk[..size])
  decreases walk.size - size

  if size < walk.size { begins_with_start(names, edges, walk, size + 1) }
}

// With distinct names, an address has only one way to go at each folder.
proof fn walks_agree(names: [[u8]], edges: [Edge], longest: [Int], walk: [Int], size: Int) {
  require has_distinct_names(edges),
    is_crawl(edges, longest),
    goes_no_further(names, edges, longest)
  require begins_with(names, edges, walk), 0 <= size <= walk.size
  claim size <= longest.size and walk[..size] == longest[..size]
  decreases size

  if size > 0 {
    walks_agree(names, edges, longest, walk, size - 1)
    begins_with_start(names, edges, walk, size)
    begins_with_start(names, edges, longest, size)
  }
}

proof fn only_this_walk(names: [[u8]], edges: [Edge], longest: [Int]) {
  require is_crawl(edges, longest), goes_no_further(names, edges, longest)
  claim if has_distinct_names(edges) {
    every edge in 0..edges.size {
      if passes_through(names, edges, edge) { longest.has(edge) }
    }
  }

  if has_distinct_names(edges) {
    prove every walk: Walk {
      if begins_with(names, edges, walk.edges) { longest.has(walk.edges[walk.edges.size - 1]) }
    } by {
      walks_agree(names, edges, longest, walk.edges, walk.edges.size)
    }
  }
}
