import ./samples { Sketch, goes_around, mirror_of, ways }

test "two harmless links make a loop together" {
  var maze = Maze.new(mirror_of(["a", "b/c", "a/to-b -> /b", "b/c/to-a -> /a"]))
  expect maze.loop_through(3) is none and maze.loop_through(4) is none
  maze.open(4)
  expect maze.loop_through(3) == [3, 2, 4]
  maze.close(4)
  expect maze.loop_through(3) is none
}

test "a loop is found whenever there is one, as links open and close" (
  sketch: Sketch,
  toggles: List<u8>,
) {
  mirror = sketch.mirror()
  if sketch.links.is_empty() { return }

  var maze = Maze.new(mirror), is_open = mirror.edges.map(edge => not edge.is_link())
  for toggle in toggles {
    toggled = sketch.parents.size + Int(toggle) % sketch.links.size
    if is_open[toggled] { maze.close(toggled) } else { maze.open(toggled) }
    is_open[toggled] = not is_open[toggled]

    leads = ways(mirror, edge => is_open[edge])
    for at, edge in mirror.edges {
      found = maze.loop_through(at)
      expect (found is not none) == (edge.from == edge.to or leads[edge.to][edge.from])
      if found is some(edges) {
        expect edges[0] == at and goes_around(mirror, edges) and edges[1..].all(e => is_open[e])
      }
    }
  }
}
