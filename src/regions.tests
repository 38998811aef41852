import random
import ./samples { Sketch, goes_around, mirror_of, ways }

test "two ways to the same folder aren't a loop" {
  expect find_regions(mirror_of(["v1", "v2", "latest -> /v2", "v2/old -> /v1"])).is_empty()
}

test "a link from one region to another belongs to neither" {
  mirror = mirror_of(["a", "b", "c", "a/b -> /b", "b/a -> /a", "b/c -> /c", "c/self -> /c"])
  expect find_regions(mirror) == [
    Region { folder_count: 2, links: [3, 4], example: [3, 4] },
    Region { folder_count: 1, links: [6], example: [6] },
  ]
}

test "every folder on a loop is in one region, whose example goes around" (sketch: Sketch) {
  mirror = sketch.mirror()
  leads = ways(mirror, _ => true)
  var times_shown = List.filled(mirror.folder_count(), 0)
  for region in find_regions(mirror) {
    expect goes_around(mirror, region.example)
    start = mirror.edges[region.example[0]].from
    is_inside = List.filled_by(leads.size, folder => leads[start][folder] and leads[folder][start])
    expect region.folder_count == is_inside.count(inside => inside)
    for folder, inside in is_inside {
      if inside { times_shown[folder] += 1 }
    }

    for at, edge in mirror.edges {
      expect region.links.has(at)
        == (edge.is_link() and is_inside[edge.from] and is_inside[edge.to])
    }
  }

  for folder, times in times_shown {
    expect times == if leads[folder][folder] { 1 } else { 0 }
  }
}

// Up to 30 folders, with so few links that the shortest loops take several. Each stays in its own
// half, so there are often two regions.
fn sparse_mirror(seed: u64) -> Mirror {
  var rng = random.new(seed), mirror = Mirror.new()
  for half in ["a", "b"] {
    first = mirror.add_folder(0, half)
    size = 2 + rng.below(14)
    for n in 1..size {
      _ = mirror.add_folder(if rng.below(3) == 0 { first + rng.below(n) } else { 0 }, "{half}{n}")
    }

    for n in 0..size + rng.below(size) {
      from = n % size
      to = (from + 1 + rng.below(min(size, 4))) % size
      mirror.add_link(Edge { from: first + from, name: "l{n}", to: first + to, kind: :link })
    }
  }

  mirror
}

// The fewest links on a way of one step or more, as `result[from][to]`. It's 99 if there's no way.
fn distances(mirror: Mirror) -> List<List<Int>> {
  count = mirror.folder_count()
  var links = List.filled(count, List.filled(count, 99))
  for edge in mirror.edges {
    links[edge.from][edge.to] = min(links[edge.from][edge.to], if edge.is_link() { 1 } else { 0 })
  }

  for via in 0..count {
    for from in 0..count {
      for to in 0..count {
        links[from][to] = min(links[from][to], links[from][via] + links[via][to])
      }
    }
  }

  links
}

test "no loop of a region has fewer links than its example" (sketch: Sketch, seed: u64) {
  mirror = each(sketch.mirror(), sparse_mirror(seed))
  fewest = distances(mirror)
  for region in find_regions(mirror) {
    least = region.links.map(link => fewest[mirror.edges[link].to][mirror.edges[link].to]).min()
    expect goes_around(mirror, region.example)
    expect region.example.count(edge => mirror.edges[edge].is_link()) == least
  }
}

test "the loop through a region's first link stays its example, unless one has fewer links" (
  seed: u64,
) {
  mirror = sparse_mirror(seed)
  regions = find_regions(mirror)
  var maze = Maze.new(mirror)
  for link in regions.flat_map(region => region.links) { maze.open(link) }
  for region in regions {
    usual = maze.loop_through(region.links[0]) else panic("it's in a region")
    expect region.example == usual
      or region.example.count(edge => mirror.edges[edge].is_link())
        < usual.count(edge => mirror.edges[edge].is_link())
  }
}
