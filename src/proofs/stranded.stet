part of stranded

// Whether one of the first `count` edges is a fixed one to this folder, from one that's left over.
spec fn waits_for_a_leftover(
  edges: [Edge],
  is_kept: [Bool],
  is_entered: [Bool],
  folder: Int,
  count: Int,
) -> Bool {
  any at in 0..count {
    at < edges.size
      and edges[at].to == folder
      and (edges[at].kind is :subfolder or is_kept.get(at) == true)
      and is_entered.get(edges[at].from) == false
  }
}

// The top has a flag, and so has each folder that an edge leads to from one with a flag, unless it
// waits for one without.
spec fn is_closed(mirror: Mirror, is_kept: [Bool], is_entered: [Bool]) -> Bool {
  edges = mirror.edges
  is_entered.size == mirror.parent_edges.size and every folder in 0..is_entered.size {
    is_entered[folder]
      or waits_for_a_leftover(edges, is_kept, is_entered, folder, edges.size)
      or (folder != top and every edge in edges { edge.to != folder or not is_entered[edge.from] })
  }
}

spec fn is_fed_by_a_leftover(
  edges: [Edge],
  is_excluded: [Bool],
  is_entered: [Bool],
  folder: Int,
) -> Bool {
  any at in 0..edges.size {
    edges[at].to == folder
      and is_excluded.get(at) == false
      and is_entered.get(edges[at].from) == false
  }
}

// A walk among the leftovers can always be begun one edge earlier, so it comes to repeat a folder.
proof fn leftovers_loop(
  edges: [Edge],
  is_excluded: [Bool],
  is_entered: [Bool],
  walk: [Int],
  is_unseen: [Bool],
) {
  require is_walk(edges, is_excluded, walk), walk.size > 0, is_unseen.size == is_entered.size
  require is_entered.get(edges[walk[0]].from) == false
  require every folder in 0..is_entered.size {
    is_entered[folder] or is_fed_by_a_leftover(edges, is_excluded, is_entered, folder)
  }

  require every folder in 0..is_unseen.size {
    is_unseen[folder] or any step in 0..walk.size { edges[walk[step]].to == folder }
  }

  claim has_loop(edges, is_excluded)
  decreases is_unseen.count(unseen => unseen)

  spec start = edges[walk[0]].from
  if is_unseen[start] {
    prove every at in 0..edges.size {
      if edges[at].to == start and not is_excluded[at] and is_entered.get(edges[at].from) == false {
        has_loop(edges, is_excluded)
      }
    } by {
      leftovers_loop(
        edges,
        is_excluded,
        is_entered,
        [at] + walk,
        is_unseen.with_item_at(start, false),
      )
    }
  } else {
    prove every step in 0..walk.size {
      if edges[walk[step]].to == start {
        is_loop(edges, is_excluded, Walk { edges: walk[..step + 1] }.edges)
      }
    }
  }
}

proof fn keeping_leftovers_loops(
  mirror: Mirror,
  is_kept: [Bool],
  is_excluded: [Bool],
  is_entered: [Bool],
) {
  require is_closed(mirror, is_kept, is_entered),
    spares(is_kept, is_excluded),
    is_entered.has(false),
    keeps_every_folder(mirror, is_excluded)
  claim has_loop(mirror.edges, is_excluded)

  spec edges = mirror.edges

  // A leftover has a fixed edge from another. If not, each folder with a link to it is left over.
  prove every folder in 0..is_entered.size {
    if not is_entered[folder] { is_fed_by_a_leftover(edges, is_excluded, is_entered, folder) }
  }

  prove every at in 0..edges.size {
    if not is_excluded[at] and not is_entered[edges[at].from] { has_loop(edges, is_excluded) }
  } by {
    leftovers_loop(edges, is_excluded, is_entered, [at], is_entered.map(_ => true))
  }
}
