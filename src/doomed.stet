// The links that have to go, whichever others do. It supposes that there is a choice at all.
import ./entrances { EntranceSearch, Entrances }
import ./mirror { Mirror, top }

// Returns whether each edge is a link that every choice excludes. That's when its own folder can't
// be entered without its target, as with a link to a folder above it.
//
// Dominators tell that for all links at once, but suppose that one entrance is enough for any
// folder. So they aren't shown the extra ones that a folder waits for. A link that they doom is
// doomed, and one that they pass is only in doubt if an extra entrance may depend on its target.
pub fn doomed_links(mirror: Mirror, entrances: Entrances) -> List<Bool> {
  is_extra = extra_entrances(mirror, entrances)
  dominators =
    mirror.graph_of(edge => entrances.is_entrance[edge] and not is_extra[edge]).dominators(top)
  var is_doomed = mirror.edges.map(edge => dominators.dominates(edge.to, edge.from))
  if not is_extra.has(true) { return is_doomed }

  var search = EntranceSearch.new(mirror, entrances)
  is_in_doubt = folders_before(is_extra, mirror, entrances, edit search)
  components = mirror.graph_of(_ => true).strongly_connected_components().labels
  var links_to = Map<Int, List<Int>>()
  for at, edge in mirror.edges {
    if entrances.is_fixed[at] or is_doomed[at] or not is_in_doubt[edge.to] { continue }
    if components[edge.from] == components[edge.to] { links_to.get_or_insert(edge.to, []).push(at) }
  }

  // One search of its own region shows what can be entered without a target.
  starts = region_starts(mirror, entrances, components)
  for target, links in links_to {
    region = components[target]
    search.run(starts[region], folder => folder != target and components[folder] == region)
    for link in links {
      is_doomed[link] = not search.has_entered(mirror.edges[link].from)
    }
  }

  is_doomed
}

// Flags each fixed edge to a folder, apart from its first.
fn extra_entrances(mirror: Mirror, entrances: Entrances) -> List<Bool> {
  var is_extra = mirror.no_edges(), has_first = List.filled(mirror.folder_count(), false)
  for at, edge in mirror.edges {
    if entrances.is_fixed[at] { is_extra[at] = replace(edit has_first[edge.to], true) }
  }

  is_extra
}

// Flags some folders that are enough to enter each one that holds a wanted edge.
fn folders_before(
  is_wanted: [Bool],
  mirror: Mirror,
  entrances: Entrances,
  edit search: EntranceSearch,
) -> List<Bool> {
  var holds_wanted = List.filled(mirror.folder_count(), false)
  for at, edge in mirror.edges {
    if is_wanted[at] { holds_wanted[edge.from] = true }
  }

  search.run([top], _ => true)
  used = mirror.graph_of(at => {
    edge = mirror.edges[at]
    entrances.is_fixed[at] or search.entered_from[edge.to] == edge.from
  })

  used.ancestors(holds_wanted)
}

// Where a crawl arrives in each component, once for each entrance from another.
fn region_starts(mirror: Mirror, entrances: Entrances, components: [u32]) -> Map<u32, List<Int>> {
  var starts = Map<u32, List<Int>>()
  starts[components[top]] = [top]
  for at, edge in mirror.edges {
    if entrances.is_entrance[at] and components[edge.from] != components[edge.to] {
      starts.get_or_insert(components[edge.to], []).push(edge.to)
    }
  }

  starts
}
