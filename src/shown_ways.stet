// The way by which the report shows each folder. It crosses no excluded link. It has the fewest
// links, then the fewest names, and then it's the first in byte order, name by name.
import system
import ./mirror { Edge, Mirror, top }

// Returns the last edge of each folder's way. The rest is the way of the folder that it comes from.
pub fn shown_ways(mirror: Mirror, is_excluded: [Bool]) -> List<Size?> {
  // Inside the mirror, the way by real folders has no link at all.
  if mirror.outside_tops.is_empty() { return mirror.parent_edges }

  // A breadth-first search that takes names in order comes first by the way that's wanted.
  var exits = exits_with_fewest_links(mirror, is_excluded)
  var last_edges = List<Size?>.filled(mirror.folder_count(), none), waiting = Deque<Int>()
  waiting.push_back(top)
  while waiting.pop_front() is some(folder) {
    exits[folder].sort_by(exit => system.raw_name_bytes(mirror.edges[exit].name))
    for exit in exits[folder] {
      to = mirror.edges[exit].to
      if last_edges[to] is none {
        last_edges[to] = exit
        waiting.push_back(to)
      }
    }
  }

  last_edges
}

// Leaves out each edge that's excluded, or that takes more links to its target than another way.
fn exits_with_fewest_links(mirror: Mirror, is_excluded: [Bool]) -> List<List<Int>> {
  open = mirror.exits(edge => not is_excluded[edge])

  // allow(slow-guard): it loops over the one start.
  highest_first = mirror.graph_of(edge => not is_excluded[edge]).postorder([top]).reversed()
  var fewest = List.filled(mirror.folder_count(), Int.max_value())
  fewest[top] = 0
  for folder in highest_first {
    for exit in open[Int(folder)] {
      edge = mirror.edges[exit]
      fewest[edge.to] = min(fewest[edge.to], links_after(edge, fewest))
    }
  }

  open.map(exits => exits.filter(exit => {
    edge = mirror.edges[exit]
    links_after(edge, fewest) == fewest[edge.to]
  }))
}

fn links_after(edge: Edge, fewest: [Int]) -> Int {
  fewest[edge.from] + if edge.is_link() { 1 } else { 0 }
}
