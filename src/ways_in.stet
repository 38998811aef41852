// What keeping a way in to every folder asks of the choice. No folder may be stranded.
import ./entrances { Entrances }
import ./mirror { Mirror, top }

// Returns whether each edge is a link that every choice excludes. That's when entrances can't lead
// to its own folder without passing its target, as with a link to a folder above it.
pub fn doomed_links(mirror: Mirror, is_kept: [Bool]) -> List<Bool> {
  dominators = mirror.graph_of(edge => mirror.is_entrance(edge)).dominators(top)
  var is_doomed = mirror.edges.map(edge => dominators.dominates(edge.to, edge.from))
  if is_kept.has(true) { doom_around_kept(mirror, is_kept, edit is_doomed) }
  is_doomed
}

// Dominators don't know that a folder waits for every kept link to it. So for each target that a
// kept link may depend on, this searches the target's region to see what can be entered without it.
fn doom_around_kept(mirror: Mirror, is_kept: [Bool], edit is_doomed: [Bool]) {
  components = mirror.graph_of(_ => true).strongly_connected_components().labels
  var entrances = Entrances.new(mirror, is_kept)
  is_before_kept = folders_before_kept(mirror, is_kept, edit entrances)
  var starts = Map<u32, List<Int>>(), links_to = Map<Int, List<Int>>()
  starts[components[top]] = [top]
  for at, edge in mirror.edges {
    if components[edge.from] != components[edge.to] {
      if entrances.is_entrance[at] { starts.get_or_insert(components[edge.to], []).push(edge.to) }
    } else if is_before_kept[edge.to] and edge.is_link() and not is_kept[at] and not is_doomed[at] {
      links_to.get_or_insert(edge.to, []).push(at)
    }
  }

  for target, links in links_to {
    region = components[target]
    entrances.search(starts[region], folder => folder != target and components[folder] == region)
    for link in links {
      is_doomed[link] = not entrances.has_entered(mirror.edges[link].from)
    }
  }
}

// Flags some folders that are enough to enter each one that holds a kept link.
fn folders_before_kept(mirror: Mirror, is_kept: [Bool], edit entrances: Entrances) -> List<Bool> {
  var holds_kept = List.filled(mirror.folder_count(), false)
  for at, edge in mirror.edges {
    if is_kept[at] { holds_kept[edge.from] = true }
  }

  entrances.search([top], _ => true)
  used = mirror.graph_of(at => {
    edge = mirror.edges[at]
    is_kept[at] or not edge.is_link() or entrances.entered_from[edge.to] == edge.from
  })

  used.ancestors(holds_kept)
}

// How many edges still lead to each folder. With no loop, it's enough that each has one, since
// going back by those can only end at the top.
pub type WaysLeft {
  targets: List<Size>,  // for each edge
  counts: List<Int>,    // for each folder
}

pub fn WaysLeft.new(mirror: Mirror, is_excluded: [Bool]) -> WaysLeft {
  var counts = List.filled(mirror.folder_count(), 0)
  for at, edge in mirror.edges {
    if not is_excluded[at] { counts[edge.to] += 1 }
  }

  WaysLeft { targets: mirror.edges.map(edge => edge.to), counts }
}

pub fn WaysLeft.is_last(self, link: Int) -> Bool { @counts[@targets[link]] == 1 }

pub fn WaysLeft.exclude(edit self, link: Int) { @counts[@targets[link]] -= 1 }

pub fn WaysLeft.restore(edit self, link: Int) { @counts[@targets[link]] += 1 }

// Returns a link to the top of each outside tree. Together they reach every folder, and make no
// loop, even with the kept links.
//
// It puts the folders in an order, in which each comes after the entrances that it needs. A link
// from a later folder may have to go, so the next is the one with the least cost at stake in those.
pub fn reserve_ways_in(
  mirror: Mirror,
  is_kept: [Bool],
  is_doomed: [Bool],
  costs: [i128],
) -> Set<Int> {
  if mirror.outside_tops.is_empty() { return Set() }

  exits = mirror.exits(edge => not is_doomed[edge])
  components = mirror.graph_of(edge => not is_doomed[edge]).strongly_connected_components().labels
  var at_stake = List.filled(mirror.folder_count(), i128(0))
  for at, edge in mirror.edges {
    if not is_doomed[at] { at_stake[edge.to] += costs[at] }
  }

  entrances = Entrances.new(mirror, is_kept)
  var arrived_by = List.filled(mirror.folder_count(), List<Int>())
  var is_placed = List.filled(mirror.folder_count(), false)
  var ready = Heap.of([Turn { component: 0, at_stake: 0, folder: top }], goes_before)
  while ready.pop(goes_before) is some(Turn { folder, .. }) {
    if replace(edit is_placed[folder], true) { continue }
    for exit in exits[folder] {
      to = mirror.edges[exit].to
      if is_placed[to] { continue }
      at_stake[to] -= costs[exit]
      if entrances.is_entrance[exit] { arrived_by[to].push(exit) }
      if arrived_by[to].size >= entrances.needed[to] {
        turn = Turn { component: components[to], at_stake: at_stake[to], folder: to }
        ready.push(turn, goes_before)
      }
    }
  }

  // A link from another component is on no loop, so reserving it costs nothing.
  Set.of(mirror.outside_tops.keys().map(folder => {
    arrived_by[folder].max_by(
      link => (components[mirror.edges[link].from] != components[folder], costs[link])
    ) else panic("no folder is stranded")
  }))
}

data Turn { component: u32, at_stake: i128, folder: Size }

// Edges lead to components with lower numbers.
fn goes_before(a: Turn, b: Turn) -> Bool {
  (b.component, a.at_stake, a.folder) < (a.component, b.at_stake, b.folder)
}
