// The spec's promises about a list of exclusions, and a check that's proved to accept only lists
// that keep them. The searches that it calls needn't be right, since it verifies what they find.
import ./maze { Maze }
import ./mirror { Edge, Mirror, top }

part proofs/promises

// Whether a crawler can cross these edges, one after another.
pub spec fn is_walk(edges: [Edge], is_excluded: [Bool], walk: [Int]) -> Bool {
  is_excluded.size == edges.size
    and (every edge in walk { 0 <= edge < edges.size and not is_excluded[edge] })
    and every i in 1..walk.size { edges[walk[i - 1]].to == edges[walk[i]].from }
}

pub spec fn is_loop(edges: [Edge], is_excluded: [Bool], walk: [Int]) -> Bool {
  is_walk(edges, is_excluded, walk)
    and walk.size > 0
    and edges[walk[walk.size - 1]].to == edges[walk[0]].from
}

pub spec fn leads_to(edges: [Edge], is_excluded: [Bool], walk: [Int], folder: Int) -> Bool {
  is_walk(edges, is_excluded, walk)
    and if walk.size == 0 {
      folder == top
    } else {
      edges[walk[0]].from == top and edges[walk[walk.size - 1]].to == folder
    }
}

// A walk of any length, for the claims that say that one exists.
pub spec data Walk { edges: [Int] }

// The flags of the mirror as it stands, before any link is hidden.
pub spec fn none_excluded(edges: [Edge]) -> [Bool] { edges.map(_ => false) }

// A way that a crawler could go from the top, if there were no rules.
pub spec fn is_crawl(edges: [Edge], walk: [Int]) -> Bool {
  is_walk(edges, none_excluded(edges), walk) and (walk.size == 0 or edges[walk[0]].from == top)
}

pub spec fn has_loop(edges: [Edge], is_excluded: [Bool]) -> Bool {
  any walk: Walk { is_loop(edges, is_excluded, walk.edges) }
}

pub spec fn is_reachable(edges: [Edge], is_excluded: [Bool], folder: Int) -> Bool {
  any walk: Walk { leads_to(edges, is_excluded, walk.edges, folder) }
}

// Whether only links are excluded, and every folder can still be reached.
pub spec fn keeps_every_folder(mirror: Mirror, is_excluded: [Bool]) -> Bool {
  is_excluded.size == mirror.edges.size
    and (every at, edge in mirror.edges { not (is_excluded[at] and edge.kind is :subfolder) })
    and every folder in 0..mirror.parent_edges.size {
      is_reachable(mirror.edges, is_excluded, folder)
    }
}

// Any flags at all, for the claims about every choice.
pub spec data Choice { is_excluded: [Bool] }

pub spec fn spares(is_kept: [Bool], is_excluded: [Bool]) -> Bool {
  is_kept.size == is_excluded.size
    and every at in 0..is_kept.size { not (is_kept[at] and is_excluded[at]) }
}

// Whether some choice spares the kept links, ends every loop and leaves a way in to every folder.
pub spec fn has_a_choice(mirror: Mirror, is_kept: [Bool]) -> Bool {
  any choice: Choice {
    spares(is_kept, choice.is_excluded)
      and keeps_every_folder(mirror, choice.is_excluded)
      and not has_loop(mirror.edges, choice.is_excluded)
  }
}

// No open link leads to a folder above, which wasn't read.
pub spec fn stays_in_the_survey(edges: [Edge], is_excluded: [Bool]) -> Bool {
  every at, edge in edges {
    if edge.kind is :link_above(_) { is_excluded.get(at) == true }
  }
}

pub spec fn keeps_promises(mirror: Mirror, is_excluded: [Bool]) -> Bool {
  is_excluded.size == mirror.edges.size
    and not has_loop(mirror.edges, is_excluded)
    and (every folder in 0..mirror.parent_edges.size {
      is_reachable(mirror.edges, is_excluded, folder)
    })
    and stays_in_the_survey(mirror.edges, is_excluded)
    and every at in 0..is_excluded.size {
      if is_excluded[at] {
        mirror.edges[at].kind is not :subfolder
          and has_loop(mirror.edges, is_excluded.with_item_at(at, false))
      }
    }
}

// `is_excluded` has a flag for each edge.
pub fn check(mirror: Mirror, is_excluded: [Bool]) -> Bool {
  require is_excluded.size == mirror.edges.size
  claim if result { keeps_promises(mirror, is_excluded) }

  heights = find_heights(mirror, is_excluded) else return false
  excludes_only_links(mirror, is_excluded)
    and excludes_links_above(mirror, is_excluded)
    and leaves_no_loop(mirror, is_excluded, heights)
    and reaches_every_folder(mirror, is_excluded, heights)
    and needs_each_exclusion(mirror, is_excluded)
}

pub fn check_kept(is_kept: [Bool], is_excluded: [Bool]) -> Bool {
  require is_kept.size == is_excluded.size
  claim result == spares(is_kept, is_excluded)

  for at, kept in is_kept {
    if kept and is_excluded[at] { return false }
  }

  true
}

fn excludes_only_links(mirror: Mirror, is_excluded: [Bool]) -> Bool {
  require is_excluded.size == mirror.edges.size
  claim if result {
    every at, edge in mirror.edges {
      if is_excluded[at] { edge.kind is not :subfolder }
    }
  }

  for at, edge in mirror.edges {
    if is_excluded[at] and not edge.is_link() { return false }
  }

  true
}

fn excludes_links_above(mirror: Mirror, is_excluded: [Bool]) -> Bool {
  require is_excluded.size == mirror.edges.size
  claim result == stays_in_the_survey(mirror.edges, is_excluded)

  for at, edge in mirror.edges {
    if edge.kind is :link_above(_) and not is_excluded[at] { return false }
  }

  true
}

// If each folder but the top has an open edge from a higher one, going back by those ends at the
// top.
fn reaches_every_folder(mirror: Mirror, is_excluded: [Bool], heights: [Int]) -> Bool {
  require is_excluded.size == mirror.edges.size, heights.size == mirror.folder_count()
  claim if result {
    every folder in 0..mirror.parent_edges.size { is_reachable(mirror.edges, is_excluded, folder) }
  }

  var has_way_in = List.filled(mirror.folder_count(), false)
  has_way_in[top] = true
  for at, edge in mirror.edges {
    invariant has_way_in.size == heights.size and every folder in 0..heights.size {
      if has_way_in[folder] {
        has_way_down_to(mirror.edges, is_excluded, heights, folder, at)
      }
    }

    if not is_excluded[at] and heights[edge.from] > heights[edge.to] { has_way_in[edge.to] = true }
  }

  if has_way_in.has(false) { return false }

  prove every folder in 0..heights.size { is_reachable(mirror.edges, is_excluded, folder) } by {
    comes_from_the_top(mirror.edges, is_excluded, heights, Int.max_value(), folder)
  }

  true
}

// If the folders can be given heights so that every open edge goes down, no walk comes back.
fn leaves_no_loop(mirror: Mirror, is_excluded: [Bool], heights: [Int]) -> Bool {
  require is_excluded.size == mirror.edges.size
  claim if result { not has_loop(mirror.edges, is_excluded) }

  for at, edge in mirror.edges {
    if not is_excluded[at] and heights[edge.from] <= heights[edge.to] { return false }
  }

  prove every walk: Walk { not is_loop(mirror.edges, is_excluded, walk.edges) } by {
    if is_loop(mirror.edges, is_excluded, walk.edges) {
      walks_go_down(mirror.edges, is_excluded, heights, walk.edges, walk.edges.size - 1)
    }
  }

  true
}

fn find_heights(mirror: Mirror, is_excluded: [Bool]) -> List<Int>? {
  open = mirror.graph_of(edge => not is_excluded[edge])
  lowest_first = open.reverse_toposort() catch _ { return none }
  var heights = List.filled(mirror.folder_count(), 0)
  for height, folder in lowest_first { heights[Int(folder)] = height }
  heights
}

proof fn walks_go_down(edges: [Edge], is_excluded: [Bool], heights: [Int], walk: [Int], step: Int) {
  require is_walk(edges, is_excluded, walk), 0 <= step < walk.size
  require every at, edge in edges {
    if not is_excluded[at] {
      edge.from < heights.size and edge.to < heights.size and heights[edge.from] > heights[edge.to]
    }
  }

  claim heights[edges[walk[0]].from] > heights[edges[walk[step]].to]
  decreases step

  if step > 0 { walks_go_down(edges, is_excluded, heights, walk, step - 1) }
}

fn needs_each_exclusion(mirror: Mirror, is_excluded: [Bool]) -> Bool {
  require is_excluded.size == mirror.edges.size
  claim if result {
    every at in 0..is_excluded.size {
      if is_excluded[at] { has_loop(mirror.edges, is_excluded.with_item_at(at, false)) }
    }
  }

  var maze = Maze.new(mirror)
  for at, edge in mirror.edges {
    if edge.is_link() and not is_excluded[at] { maze.open(at) }
  }

  for at in 0..is_excluded.size {
    if not is_excluded[at] { continue }
    walk = maze.loop_through(at) else return false
    if not loops_once_restored(mirror.edges, is_excluded, at, walk) { return false }
  }

  true
}

fn loops_once_restored(edges: [Edge], is_excluded: [Bool], restored: Int, walk: [Int]) -> Bool {
  require is_excluded.size == edges.size, 0 <= restored < edges.size
  claim if result { has_loop(edges, is_excluded.with_item_at(restored, false)) }

  if not is_circle(edges, walk) { return false }
  if not walk.all(edge => edge == restored or not is_excluded[edge]) { return false }
  true
}

// Whether each of these edges leads to the next, and the last one back to the first.
pub fn is_circle(edges: [Edge], walk: [Int]) -> Bool {
  claim result == is_loop(edges, none_excluded(edges), walk)

  if walk.is_empty() or not walk.all(edge => 0 <= edge < edges.size) { return false }
  for i in 1..walk.size {
    if edges[walk[i - 1]].to != edges[walk[i]].from { return false }
  }

  edges[walk[walk.size - 1]].to == edges[walk[0]].from
}
