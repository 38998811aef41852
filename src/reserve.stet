// Reserves a way in to each outside tree, for the heuristic to leave open. It supposes that there
// is a choice at all.
import ./entrances { Entrances }
import ./mirror { Mirror, top }

// Returns a link to the top of each outside tree. Together they reach every folder, and make no
// loop, even with the kept links.
//
// It puts the folders in an order, in which each comes after the entrances that it needs. A link
// from a later folder may have to go, so the next is the one with the least cost at stake in those.
pub fn reserve_ways_in(
  mirror: Mirror,
  entrances: Entrances,
  is_doomed: [Bool],
  costs: [i128],
) -> Set<Int> {
  if mirror.outside_tops.is_empty() { return Set() }

  exits = mirror.exits(edge => not is_doomed[edge])
  components = mirror.graph_of(edge => not is_doomed[edge]).strongly_connected_components().labels
  var at_stake = List.filled(mirror.folder_count(), i128(0))
  for at, edge in mirror.edges {
    if not is_doomed[at] { at_stake[edge.to] += costs[at] }
  }

  var arrived_by = List.filled(mirror.folder_count(), List<Int>())
  var is_placed = List.filled(mirror.folder_count(), false)
  var ready = Heap.of([Turn { component: 0, at_stake: 0, folder: top }], goes_before)
  while ready.pop(goes_before) is some(Turn { folder, .. }) {
    if replace(edit is_placed[folder], true) { continue }
    for exit in exits[folder] {
      to = mirror.edges[exit].to
      if is_placed[to] { continue }
      at_stake[to] -= costs[exit]
      if entrances.is_entrance[exit] { arrived_by[to].push(exit) }
      if arrived_by[to].size >= entrances.needed[to] {
        turn = Turn { component: components[to], at_stake: at_stake[to], folder: to }
        ready.push(turn, goes_before)
      }
    }
  }

  // A link from another component is on no loop, so reserving it costs nothing.
  Set.of(mirror.outside_tops.keys().map(folder => {
    arrived_by[folder].max_by(
      link => (components[mirror.edges[link].from] != components[folder], costs[link])
    ) else panic("no folder is stranded")
  }))
}

data Turn { component: u32, at_stake: i128, folder: Size }

// Edges lead to components with lower numbers.
fn goes_before(a: Turn, b: Turn) -> Bool {
  (b.component, a.at_stake, a.folder) < (a.component, b.at_stake, b.folder)
}
