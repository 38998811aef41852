// Finds a region's loop with the fewest links. Linux gives up on a path after 40, and a subfolder
// costs nothing.
//
// It finds the shortest loop through one folder after another. A folder that has been tried is
// removed, and so is each that nothing leads to any more, so one search is enough for a long ring.
import ./mirror { Edge, Mirror }

pub type ShortLoops {
  edges: [Edge],
  // For each folder, the edges within its region.
  ways_in: List<List<Int>>,
  ways_out: List<List<Int>>,
  in_degrees: List<Int>,   // how many lead in from folders that remain, or 0 if it's removed
  next_edges: List<Int?>,  // toward the goal, during a search
}

// `labels` has the strongly connected component of each folder.
pub fn ShortLoops.new(mirror: Mirror, labels: [u32]) -> ShortLoops {
  is_inner = mirror.edges.map(edge => labels[edge.from] == labels[edge.to])
  var ways_in = List.filled(mirror.folder_count(), List<Int>())
  for at, edge in mirror.edges {
    if is_inner[at] { ways_in[edge.to].push(at) }
  }

  ShortLoops {
    edges: mirror.edges,
    in_degrees: ways_in.map(edges => Int(edges.size)),
    ways_in,
    ways_out: mirror.exits(edge => is_inner[edge]),
    next_edges: List.filled(mirror.folder_count(), none),
  }
}

// Returns a loop with the fewest links, which is `known` if no other has fewer. It begins with a
// link. `links` are all those of the region, which can only be asked about once.
pub fn ShortLoops.shortest(edit self, links: [Int], take known: List<Int>) -> List<Int> {
  var best = known, fewest = @link_count(best)

  // A folder that many links lead to is the likeliest to be on a short loop, and the costliest for
  // the other searches to pass.
  targets = links.map(link => @edges[link].to).sorted_by(folder => -@ways_in[folder].size)
  for target in targets {
    if fewest == 1 { break }
    if @in_degrees[target] == 0 { continue }
    if @shortest_at(target, fewest - 1) is some(shorter) {
      fewest = @link_count(shorter)
      best = shorter
    }

    @remove(target)
  }

  first = best.find_where(edge => @edges[edge].is_link()) else panic("subfolders make no loop")
  best[first..] + best[..first]
}

fn ShortLoops.link_count(self, walk: [Int]) -> Int { walk.count(edge => @edges[edge].is_link()) }

// Returns a loop through `goal` with the fewest links, if that's at most `max_links`. It searches
// backward, since few folders lie above one, however many lie below.
fn ShortLoops.shortest_at(edit self, goal: Int, max_links: Int) -> List<Int>? {
  var reached: List<Int> = [goal], finished = 0
  if @parent_edge(goal) is some(edge) { @go_back(edge, edit reached) }
  for _ in 0..max_links {
    if @next_edges[goal] is not none or finished == reached.size { break }

    // What's reached in this round is one more link from the goal.
    round_start = replace(edit finished, reached.size)
    for at in round_start..finished {
      for way in 0..@ways_in[reached[at]].size {
        @go_back(@ways_in[reached[at]][way], edit reached)
      }
    }
  }

  // Each step is cleared as it's taken, so this stops when it's back at the goal.
  var found = List<Int>(), folder = goal
  while @next_edges[folder].take() is some(edge) {
    found.push(edge)
    folder = @edges[edge].to
  }

  for each in reached { @next_edges[each] = none }
  if found.is_empty() { none } else { found }
}

// Reaches the folder that an edge leaves, and the real folders above it, which take no more links.
fn ShortLoops.go_back(edit self, by_edge: Int, edit reached: List<Int>) {
  var edge = by_edge
  loop {
    folder = @edges[edge].from
    if @in_degrees[folder] == 0 or @next_edges[folder] is not none { return }
    @next_edges[folder] = edge
    reached.push(folder)
    edge = @parent_edge(folder) else return
  }
}

// A folder's edge from its parent is older than any link to it.
fn ShortLoops.parent_edge(self, folder: Int) -> Int? {
  edge = try @ways_in[folder].first()
  if @edges[edge].is_link() { none } else { edge }
}

fn ShortLoops.remove(edit self, folder: Int) {
  @in_degrees[folder] = 0
  var removed: List<Int> = [folder]
  while removed.pop() is some(from) {
    for edge in @ways_out[from] {
      to = @edges[edge].to
      if @in_degrees[to] == 0 { continue }
      @in_degrees[to] -= 1
      if @in_degrees[to] == 0 { removed.push(to) }
    }
  }
}
