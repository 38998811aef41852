// The order in which a crawler's folders can come, once there's no loop.
//
// An edge is fixed if it can't be excluded, as a subfolder or a kept link. A folder has to come
// after every folder with a fixed edge to it, and those edges are its entrances. If it has none, as
// the top of an outside tree may not, each link to it is an entrance, and any one will do.
import ./mirror { Mirror, top }

pub type Entrances {
  pub readonly is_fixed: List<Bool>,     // for each edge
  pub readonly is_entrance: List<Bool>,  // for each edge
  pub readonly needed: List<Int>,        // for each folder, how many have to come before it
}

// `is_kept` has a flag for each edge.
pub fn Entrances.new(mirror: Mirror, is_kept: [Bool]) -> Entrances {
  is_fixed = List.filled_by(mirror.edges.size, at => is_kept[at] or not mirror.edges[at].is_link())

  // The start of the crawl counts as a fixed edge to the top.
  var fixed_counts = List.filled(mirror.folder_count(), 0)
  fixed_counts[top] = 1
  for at, edge in mirror.edges {
    if is_fixed[at] { fixed_counts[edge.to] += 1 }
  }

  is_entrance =
    List.filled_by(mirror.edges.size, at => is_fixed[at] or fixed_counts[mirror.edges[at].to] == 0)
  Entrances { is_fixed, is_entrance, needed: fixed_counts.map(count => max(count, 1)) }
}

// Finds the folders that can be entered, each after the entrances that it needs. It can be run many
// times, and each run costs only as much as the folders that it comes to.
pub type EntranceSearch {
  needed: [Int],
  targets: List<List<Int>>,              // where the entrances lead from each folder
  // The rest is about the latest run.
  pub readonly entered_from: List<Int>,  // for each folder that it entered
  arrivals: List<Int>,
  touched: List<Int> = [],
}

pub fn EntranceSearch.new(mirror: Mirror, entrances: Entrances) -> EntranceSearch {
  exits = mirror.exits(edge => entrances.is_entrance[edge])
  EntranceSearch {
    needed: entrances.needed,
    targets: exits.map(edges => edges.map(edge => Int(mirror.edges[edge].to))),
    entered_from: List.filled(mirror.folder_count(), top),
    arrivals: List.filled(mirror.folder_count(), 0),
  }
}

// Enters every folder that it can, beginning with one arrival at each of `starts`.
pub fn EntranceSearch.run(edit self, starts: [Int], may_enter: fn(Int) -> Bool) {
  for folder in @touched { @arrivals[folder] = 0 }
  @touched.clear()

  var waiting = Deque<(Int, Int)>()
  for start in starts { waiting.push_back((start, start)) }
  while waiting.pop_front() is some((from, folder)) {
    if not may_enter(folder) { continue }
    if @arrivals[folder] == 0 { @touched.push(folder) }
    @arrivals[folder] += 1
    if @arrivals[folder] != @needed[folder] { continue }

    @entered_from[folder] = from
    for to in @targets[folder] { waiting.push_back((folder, to)) }
  }
}

pub fn EntranceSearch.has_entered(self, folder: Int) -> Bool {
  @arrivals[folder] >= @needed[folder]
}
