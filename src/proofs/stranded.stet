part of stranded

// The folders with these flags include the top, and no entrance leads out of them.
spec fn is_closed(mirror: Mirror, is_entered: [Bool]) -> Bool {
  is_entered.size == mirror.parent_edges.size and is_entered[top] and every edge in mirror.edges {
    if is_entered[edge.from] and (edge.kind is :subfolder or mirror.parent_edges[edge.to] is none) {
      is_entered[edge.to]
    }
  }
}

spec fn is_fed_by_a_leftover(
  edges: [Edge],
  is_excluded: [Bool],
  is_entered: [Bool],
  folder: Int,
) -> Bool {
  any at in 0..edges.size {
    edges[at].to == folder
      and is_excluded.get(at) == false
      and is_entered.get(edges[at].from) == false
  }
}

// A walk among the leftovers can always be begun one edge earlier, so it comes to repeat a folder.
proof fn leftovers_loop(
  edges: [Edge],
  is_excluded: [Bool],
  is_entered: [Bool],
  walk: [Int],
  is_unseen: [Bool],
) {
  require is_walk(edges, is_excluded, walk), walk.size > 0, is_unseen.size == is_entered.size
  require is_entered.get(edges[walk[0]].from) == false
  require every folder in 0..is_entered.size {
    is_entered[folder] or is_fed_by_a_leftover(edges, is_excluded, is_entered, folder)
  }

  require every folder in 0..is_unseen.size {
    is_unseen[folder] or any step in 0..walk.size { edges[walk[step]].to == folder }
  }

  claim has_loop(edges, is_excluded)
  decreases is_unseen.count(unseen => unseen)

  spec start = edges[walk[0]].from
  if is_unseen[start] {
    prove every at in 0..edges.size {
      if edges[at].to == start and not is_excluded[at] and is_entered.get(edges[at].from) == false {
        has_loop(edges, is_excluded)
      }
    } by {
      leftovers_loop(
        edges,
        is_excluded,
        is_entered,
        [at] + walk,
        is_unseen.with_item_at(start, false),
      )
    }
  } else {
    prove every step in 0..walk.size {
      if edges[walk[step]].to == start {
        is_loop(edges, is_excluded, Walk { edges: walk[..step + 1] }.edges)
      }
    }
  }
}

proof fn keeping_leftovers_loops(mirror: Mirror, is_excluded: [Bool], is_entered: [Bool]) {
  require is_closed(mirror, is_entered),
    is_entered.has(false),
    keeps_every_folder(mirror, is_excluded)
  claim has_loop(mirror.edges, is_excluded)

  spec edges = mirror.edges

  // A leftover's parent is left over too. If it has none, so is each folder with a link to it.
  prove every folder in 0..is_entered.size {
    if not is_entered[folder] { is_fed_by_a_leftover(edges, is_excluded, is_entered, folder) }
  }

  prove every at in 0..edges.size {
    if not is_excluded[at] and not is_entered[edges[at].from] { has_loop(edges, is_excluded) }
  } by {
    leftovers_loop(edges, is_excluded, is_entered, [at], is_entered.map(_ => true))
  }
}
