// What keeping a way in to every folder asks of the choice. No folder may be stranded.
import ./entrances { EntranceSearch, Entrances }
import ./mirror { Mirror, top }

// Returns whether each edge is a link that every choice excludes. That's when its own folder can't
// be entered without its target, as with a link to a folder above it.
//
// Dominators tell that for all links at once, but suppose that one entrance is enough for any
// folder. So they aren't shown the extra ones that a folder waits for. A link that they doom is
// doomed, and one that they pass is only in doubt if an extra entrance may depend on its target.
pub fn doomed_links(mirror: Mirror, entrances: Entrances) -> List<Bool> {
  is_extra = extra_entrances(mirror, entrances)
  dominators =
    mirror.graph_of(edge => entrances.is_entrance[edge] and not is_extra[edge]).dominators(top)
  var is_doomed = mirror.edges.map(edge => dominators.dominates(edge.to, edge.from))
  if not is_extra.has(true) { return is_doomed }

  var search = EntranceSearch.new(mirror, entrances)
  is_in_doubt = folders_before(is_extra, mirror, entrances, edit search)
  components = mirror.graph_of(_ => true).strongly_connected_components().labels
  var links_to = Map<Int, List<Int>>()
  for at, edge in mirror.edges {
    if entrances.is_fixed[at] or is_doomed[at] or not is_in_doubt[edge.to] { continue }
    if components[edge.from] == components[edge.to] { links_to.get_or_insert(edge.to, []).push(at) }
  }

  // One search of its own region shows what can be entered without a target.
  starts = region_starts(mirror, entrances, components)
  for target, links in links_to {
    region = components[target]
    search.run(starts[region], folder => folder != target and components[folder] == region)
    for link in links {
      is_doomed[link] = not search.has_entered(mirror.edges[link].from)
    }
  }

  is_doomed
}

// Flags each fixed edge to a folder, apart from its first.
fn extra_entrances(mirror: Mirror, entrances: Entrances) -> List<Bool> {
  var is_extra = mirror.no_edges(), has_first = List.filled(mirror.folder_count(), false)
  for at, edge in mirror.edges {
    if entrances.is_fixed[at] { is_extra[at] = replace(edit has_first[edge.to], true) }
  }

  is_extra
}

// Flags some folders that are enough to enter each one that holds a wanted edge.
fn folders_before(
  is_wanted: [Bool],
  mirror: Mirror,
  entrances: Entrances,
  edit search: EntranceSearch,
) -> List<Bool> {
  var holds_wanted = List.filled(mirror.folder_count(), false)
  for at, edge in mirror.edges {
    if is_wanted[at] { holds_wanted[edge.from] = true }
  }

  search.run([top], _ => true)
  used = mirror.graph_of(at => {
    edge = mirror.edges[at]
    entrances.is_fixed[at] or search.entered_from[edge.to] == edge.from
  })

  used.ancestors(holds_wanted)
}

// Where a crawl arrives in each component, once for each entrance from another.
fn region_starts(mirror: Mirror, entrances: Entrances, components: [u32]) -> Map<u32, List<Int>> {
  var starts = Map<u32, List<Int>>()
  starts[components[top]] = [top]
  for at, edge in mirror.edges {
    if entrances.is_entrance[at] and components[edge.from] != components[edge.to] {
      starts.get_or_insert(components[edge.to], []).push(edge.to)
    }
  }

  starts
}

// How many edges still lead to each folder. With no loop, it's enough that each has one, since
// going back by those can only end at the top.
pub type WaysLeft {
  targets: List<Size>,  // for each edge
  counts: List<Int>,    // for each folder
}

pub fn WaysLeft.new(mirror: Mirror, is_excluded: [Bool]) -> WaysLeft {
  var counts = List.filled(mirror.folder_count(), 0)
  for at, edge in mirror.edges {
    if not is_excluded[at] { counts[edge.to] += 1 }
  }

  WaysLeft { targets: mirror.edges.map(edge => edge.to), counts }
}

pub fn WaysLeft.is_last(self, link: Int) -> Bool { @counts[@targets[link]] == 1 }

pub fn WaysLeft.exclude(edit self, link: Int) { @counts[@targets[link]] -= 1 }

pub fn WaysLeft.restore(edit self, link: Int) { @counts[@targets[link]] += 1 }

// Returns a link to the top of each outside tree. Together they reach every folder, and make no
// loop, even with the kept links.
//
// It puts the folders in an order, in which each comes after the entrances that it needs. A link
// from a later folder may have to go, so the next is the one with the least cost at stake in those.
pub fn reserve_ways_in(
  mirror: Mirror,
  entrances: Entrances,
  is_doomed: [Bool],
  costs: [i128],
) -> Set<Int> {
  if mirror.outside_tops.is_empty() { return Set() }

  exits = mirror.exits(edge => not is_doomed[edge])
  components = mirror.graph_of(edge => not is_doomed[edge]).strongly_connected_components().labels
  var at_stake = List.filled(mirror.folder_count(), i128(0))
  for at, edge in mirror.edges {
    if not is_doomed[at] { at_stake[edge.to] += costs[at] }
  }

  var arrived_by = List.filled(mirror.folder_count(), List<Int>())
  var is_placed = List.filled(mirror.folder_count(), false)
  var ready = Heap.of([Turn { component: 0, at_stake: 0, folder: top }], goes_before)
  while ready.pop(goes_before) is some(Turn { folder, .. }) {
    if replace(edit is_placed[folder], true) { continue }
    for exit in exits[folder] {
      to = mirror.edges[exit].to
      if is_placed[to] { continue }
      at_stake[to] -= costs[exit]
      if entrances.is_entrance[exit] { arrived_by[to].push(exit) }
      if arrived_by[to].size >= entrances.needed[to] {
        turn = Turn { component: components[to], at_stake: at_stake[to], folder: to }
        ready.push(turn, goes_before)
      }
    }
  }

  // A link from another component is on no loop, so reserving it costs nothing.
  Set.of(mirror.outside_tops.keys().map(folder => {
    arrived_by[folder].max_by(
      link => (components[mirror.edges[link].from] != components[folder], costs[link])
    ) else panic("no folder is stranded")
  }))
}

data Turn { component: u32, at_stake: i128, folder: Size }

// Edges lead to components with lower numbers.
fn goes_before(a: Turn, b: Turn) -> Bool {
  (b.component, a.at_stake, a.folder) < (a.component, b.at_stake, b.folder)
}
