import ./samples { Sketch, goes_around, mirror_of, ways }

test "two ways to the same folder aren't a loop" {
  expect find_regions(mirror_of(["v1", "v2", "latest -> /v2", "v2/old -> /v1"])).is_empty()
}

test "a link from one region to another belongs to neither" {
  mirror = mirror_of(["a", "b", "c", "a/b -> /b", "b/a -> /a", "b/c -> /c", "c/self -> /c"])
  expect find_regions(mirror) == [
    Region { folder_count: 2, links: [3, 4], example: [3, 4] },
    Region { folder_count: 1, links: [6], example: [6] },
  ]
}

test "every folder on a loop is in one region, whose example goes around" (sketch: Sketch) {
  mirror = sketch.mirror()
  leads = ways(mirror, _ => true)
  var times_shown = List.filled(mirror.folder_count(), 0)
  for region in find_regions(mirror) {
    expect goes_around(mirror, region.example)
    start = mirror.edges[region.example[0]].from
    is_inside = List.filled_by(leads.size, folder => leads[start][folder] and leads[folder][start])
    expect region.folder_count == is_inside.count(inside => inside)
    for folder, inside in is_inside {
      if inside { times_shown[folder] += 1 }
    }

    for at, edge in mirror.edges {
      expect region.links.has(at)
        == (edge.is_link() and is_inside[edge.from] and is_inside[edge.to])
    }
  }

  for folder, times in times_shown {
    expect times == if leads[folder][folder] { 1 } else { 0 }
  }
}
