// The regions of a mirror where a visitor could go around forever. A region is as large as it can
// be while each of its folders leads to all the others, so every loop lies within one region.
import graph
import ./maze { Maze }
import ./mirror { Mirror }

pub data Region {
  folder_count: Size,
  links: List<Int>,    // those that begin and end in the region, so each is on some loop
  example: List<Int>,  // the edges of one loop
}

pub fn find_regions(mirror: Mirror) -> List<Region> {
  pairs: List<(Int, Int)> = mirror.edges.map(edge => (edge.from, edge.to))
  folders = graph.Graph.from_edges(mirror.folder_count(), pairs)
    else panic("edges join known folders, and there are fewer than a billion")
  components = folders.strongly_connected_components()

  // Real folders make a tree, so a component has a loop exactly when it has a link inside it.
  var links_by_component = Map<u32, List<Int>>(), maze = Maze.new(mirror)
  for at, edge in mirror.edges {
    component = components.labels[edge.from]
    if edge.is_link() and components.labels[edge.to] == component {
      links_by_component.get_or_insert(component, []).push(at)
      maze.open(at)
    }
  }

  var regions = List<Region>()
  for component, links in links_by_component {
    example = maze.loop_through(links[0]) else panic("a link inside a component is on a loop")
    regions.push(Region { folder_count: components.members(Int(component)).size, links, example })
  }

  regions
}
