import ./regions { find_regions }
import ./samples { Sketch, loops, mirror_of }

// Returns the paths of the excluded links. A link that isn't in `counts` has no requests.
fn exclusions(lines: [Str], counts: [(Str, Int)] = []) -> List<Text> {
  mirror = mirror_of(lines)
  paths = List.filled_by(mirror.edges.size, edge => mirror.path_of(edge).join("/"))
  requests = paths.map(path => counts.first_where(count => count.0 == path)?.1 else 0)
  var excluded = List<Text>()
  for edge, is_excluded in choose(mirror, find_regions(mirror), requests) {
    if is_excluded { excluded.push(paths[edge]) }
  }

  excluded
}

fn Sketch.requests(self) -> List<Int> {
  List.filled(@parents.size, 0) + @links.map(link => Int(link.requests))
}

test "the least used link of a ring is excluded" {
  ring = ["a/b -> /b", "b/c -> /c", "c/a -> /a"]
  expect exclusions(ring, [("a/b", 5), ("b/c", 4), ("c/a", 6)]) == ["b/c"]
  expect exclusions(ring, [("b/c", Int.max_value()), ("c/a", Int.max_value())]) == ["a/b"]
  expect exclusions(ring).size == 1
}

test "a link to a folder above it goes, however popular, and takes no other with it" {
  lines = ["a/b/top -> /", "short -> /a/b", "self -> /"]
  expect exclusions(lines, [("a/b/top", 900), ("self", 900)]) == ["a/b/top", "self"]
}

test "one link that many loops share goes in their place, unless it costs more" {
  spokes = each(3, 100)
  var lines: List<Text> = ["a/all -> /b"]
  for n in 0..spokes { lines.push("b/{n}/home -> /a") }
  paths = List.filled_by(spokes, n => "b/{n}/home")
  var counts: List<(Str, Int)> = paths.map(path => (path[..], 10))
  mirror: List<Str> = lines.map(line => line[..])

  expect exclusions(mirror) == ["a/all"]
  expect exclusions(mirror, [("a/all", 1)]) == paths
  expect exclusions(mirror, counts + [("a/all", 10 * spokes)]) == ["a/all"]
  expect exclusions(mirror, counts + [("a/all", 10 * spokes + 1)]) == paths
}

// `choose` panics if its choice fails the check, so this also shows that it finds one that passes.
test "no visitor loses a link if hiding unused ones would do" (sketch: Sketch) {
  mirror = sketch.mirror()
  requests = sketch.requests().map(count => count % 2)
  is_excluded = choose(mirror, find_regions(mirror), requests)
  if not loops(mirror, edge => requests[edge] > 0 or not mirror.edges[edge].is_link()) {
    for edge, count in requests { expect count == 0 or not is_excluded[edge] }
  }
}
