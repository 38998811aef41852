// The regions of a mirror where a visitor could go around forever. A region is as large as it can
// be while each of its folders leads to all the others, so every loop lies within one region.
import ./maze { Maze }
import ./mirror { Edge, Mirror }
import ./promises { Walk, is_circle, is_loop, is_walk, keeps_promises, none_excluded }
import ./short_loops { ShortLoops }

part proofs/regions

pub data Region {
  folder_count: Size,
  links: List<Int>,    // those that begin and end in the region, so each is on some loop
  example: List<Int>,  // the edges of a loop with the fewest links
}

// Whether all the links of a walk are among these.
pub spec fn has_links_of(links: [Int], edges: [Edge], walk: [Int]) -> Bool {
  every edge in walk {
    0 <= edge < edges.size and (edges[edge].kind is :subfolder or links.has(edge))
  }
}

pub spec fn has_example(region: Region, edges: [Edge]) -> Bool {
  is_loop(edges, none_excluded(edges), region.example) and region.links.has(region.example[0])
}

// Each region's example is a loop through one of its links, and every loop lies within a region.
pub spec fn covers_every_loop(regions: [Region], edges: [Edge]) -> Bool {
  (every region in regions { has_example(region, edges) }) and every walk: Walk {
    if is_loop(edges, none_excluded(edges), walk.edges) {
      any region in regions { has_links_of(region.links, edges, walk.edges) }
    }
  }
}

// The components and the examples come from searches that aren't proved, so they're checked here.
pub fn find_regions(mirror: Mirror) -> List<Region> {
  claim covers_every_loop(result, mirror.edges)

  components = mirror.graph_of(_ => true).strongly_connected_components()
  labels = components.labels
  if mirror.edges.any(edge => labels[edge.from] < labels[edge.to]) {
    panic("no edge leads to a later component")
  }

  // Real folders make trees, so a component has a loop exactly when it has a link inside it.
  links_by_component = inner_links(mirror.edges, labels)
  var maze = Maze.new(mirror)
  for _, links in links_by_component {
    for link in links { maze.open(link) }
  }

  var regions = List<Region>(), short_loops = ShortLoops.new(mirror, labels)
  for component, links in links_by_component {
    invariant every label, inner in links_by_component {
      _rest.has(label) or any region in regions { region.links == inner }
    }

    example = example_of(links, mirror.edges, edit maze, edit short_loops)
    regions.push(Region { folder_count: components.members(Int(component)).size, links, example })
  }

  prove every walk: Walk {
    if is_loop(mirror.edges, none_excluded(mirror.edges), walk.edges) {
      any region in regions { has_links_of(region.links, mirror.edges, walk.edges) }
    }
  } by {
    loop_is_in_a_component(mirror, labels, links_by_component, walk.edges)
  }

  regions
}

spec fn lists_inner_link(
  by_label: Map<u32, List<Int>>,
  edges: [Edge],
  labels: [u32],
  at: Int,
) -> Bool {
  if 0 <= at < edges.size
      and edges[at].from < labels.size
      and edges[at].to < labels.size
      and edges[at].kind is not :subfolder
      and labels[edges[at].from] == labels[edges[at].to] {
    by_label.get(labels[edges[at].from]) is some(links) and links.has(at)
  }
}

// The links whose ends have the same label.
fn inner_links(edges: [Edge], labels: [u32]) -> Map<u32, List<Int>> {
  claim every at in 0..edges.size { lists_inner_link(result, edges, labels, at) }

  var by_label = Map<u32, List<Int>>()
  for at, edge in edges {
    if edge.is_link() and labels[edge.from] == labels[edge.to] {
      by_label.get_or_insert(labels[edge.from], []).push(at)
    }
  }

  by_label
}

// The loop through the first link will do, unless another has fewer links.
fn example_of(
  links: [Int],
  edges: [Edge],
  edit maze: Maze,
  edit short_loops: ShortLoops,
) -> List<Int> {
  claim is_loop(edges, none_excluded(edges), result) and links.has(result[0])

  first = maze.loop_through(links[0]) else panic("a link inside a component is on a loop")
  example = short_loops.shortest(links, first)
  if not is_circle(edges, example) or not links.has(example[0]) {
    panic("the example failed its check")
  }

  example
}

// The report lists the exclusions by region, so one that's outside them all would be left out.
pub proof fn exclusions_are_in_regions(mirror: Mirror, regions: [Region], is_excluded: [Bool]) {
  require covers_every_loop(regions, mirror.edges), keeps_promises(mirror, is_excluded)
  claim every link in 0..is_excluded.size {
    if is_excluded[link] {
      any region in regions { region.links.has(link) }
    }
  }
}
