import random
import ./mirror { Edge }
import ./regions { find_regions }
import ./samples {
  Sketch, SketchLink, disks, flags_of, good_choices, links_named, loops, mirror_of, reaches_all,
}
import ./stranded { Stranded }

// Returns whether each edge is excluded. Without `is_kept`, no link is kept.
fn choice_for(mirror: Mirror, requests: [Int], is_kept: List<Bool>? = none) -> List<Bool> {
  choose(mirror, find_regions(mirror), requests, is_kept else mirror.no_edges())
}

// Returns the paths of the excluded links. A link that isn't in `counts` has no requests.
fn exclusions(lines: [Str], counts: [(Str, Int)] = [], kept: [Str] = []) -> List<Text> {
  mirror = mirror_of(lines)
  paths = List.filled_by(mirror.edges.size, edge => mirror.path_of(edge).join("/"))
  requests = paths.map(path => counts.first_where(count => count.0 == path)?.1 else 0)
  var excluded = List<Text>()
  for edge, is_excluded in choice_for(mirror, requests, links_named(mirror, kept)) {
    if is_excluded { excluded.push(paths[edge]) }
  }

  excluded
}

fn Sketch.requests(self) -> List<Int> {
  List.filled(@parents.size, 0) + @links.map(link => Int(link.requests))
}

test "the least used link of a ring is excluded" {
  ring = ["a/b -> /b", "b/c -> /c", "c/a -> /a"]
  expect exclusions(ring, [("a/b", 5), ("b/c", 4), ("c/a", 6)]) == ["b/c"]
  expect exclusions(ring, [("b/c", Int.max_value()), ("c/a", Int.max_value())]) == ["a/b"]
  expect exclusions(ring).size == 1
}

test "a link to a folder above it goes, however popular, and takes no other with it" {
  lines = ["a/b/top -> /", "short -> /a/b", "self -> /"]
  expect exclusions(lines, [("a/b/top", 900), ("self", 900)]) == ["a/b/top", "self"]
}

test "one link that many loops share goes in their place, unless it costs more" {
  spokes = each(3, 100)
  var lines: List<Text> = ["a/all -> /b"]
  for n in 0..spokes { lines.push("b/{n}/home -> /a") }
  paths = List.filled_by(spokes, n => "b/{n}/home")
  var counts: List<(Str, Int)> = paths.map(path => (path[..], 10))
  mirror: List<Str> = lines.map(line => line[..])

  expect exclusions(mirror) == ["a/all"]
  expect exclusions(mirror, [("a/all", 1)]) == paths
  expect exclusions(mirror, counts + [("a/all", 10 * spokes)]) == ["a/all"]
  expect exclusions(mirror, counts + [("a/all", 10 * spokes + 1)]) == paths
}

// `choose` panics if its choice fails the check, so this also shows that it finds one that passes.
test "no visitor loses a link if hiding unused ones would do" (sketch: Sketch) {
  mirror = sketch.mirror()
  requests = sketch.requests().map(count => count % 2)
  is_excluded = choice_for(mirror, requests)
  if not loops(mirror, edge => requests[edge] > 0 or not mirror.edges[edge].is_link()) {
    for edge, count in requests { expect count == 0 or not is_excluded[edge] }
  }
}

// Tries every set of links, and returns the least requests and then links that leave no loop and
// reach every folder.
fn least_harm(mirror: Mirror, requests: [Int]) -> (Int, Int) {
  var least = (Int.max_value(), 0)
  for choice in 0..1 << mirror.link_count() {
    is_excluded = flags_of(mirror, choice)
    harm = harm_of(is_excluded, requests)
    if harm >= least or loops(mirror, edge => not is_excluded[edge]) { continue }
    if reaches_all(mirror, edge => not is_excluded[edge]) { least = harm }
  }

  least
}

fn harm_of(is_excluded: [Bool], requests: [Int]) -> (Int, Int) {
  var lost = 0
  for edge, count in requests {
    if is_excluded[edge] { lost += count }
  }

  (lost, is_excluded.count(excluded => excluded))
}

// Generated sketches are mostly links that loop by themselves, so these are drawn to be tangled.
fn tangle(seed: u64, link_count: Int) -> Sketch {
  var rng = random.new(seed), links = List<SketchLink>()
  for _ in 0..link_count {
    from = rng.below(6)
    to = (from + 1 + rng.below(5)) % 6
    links.push(SketchLink { from: u8(from + 1), to: u8(to + 1), requests: u8(rng.below(6)) })
  }

  Sketch { parents: [0, 0, 0, 0, 0, u8(rng.below(6))], links }
}

// `cheap_exclusions` alone misses the best choice for six of these seeds, the first being 35.
test "up to twelve links, no other choice does less harm" {
  sketch = tangle(u64(each(0..120)), 12)
  mirror = sketch.mirror()
  is_excluded = choice_for(mirror, sketch.requests())
  expect harm_of(is_excluded, sketch.requests()) == least_harm(mirror, sketch.requests())
}

test "larger tangles get a choice that passes the check" (seed: u64) {
  sketch = tangle(seed, 24)
  mirror = sketch.mirror()
  regions = find_regions(mirror)
  is_excluded = choice_for(mirror, sketch.requests())
  expect not loops(mirror, edge => not is_excluded[edge])

  // The report lists exclusions by region, so one outside them all would be left out.
  for edge, excluded in is_excluded {
    expect not excluded or regions.any(region => region.links.has(edge))
  }
}

test "the last way in stays, however little it's used" {
  spokes = each(2, 100)
  paths = List.filled_by(spokes, n => "doc{n}")
  lines = paths.map(path => "@disk/{path} -> /docs") + ["docs/iso -> @disk"]
  counts: List<(Str, Int)> = paths.map(path => (path[..], 900))
  mirror: List<Str> = lines.map(line => line[..])
  expect exclusions(mirror, counts) == paths

  // It's no longer the last, even if the other is in the region too.
  expect exclusions(mirror + ["iso -> @disk"], counts) == ["docs/iso"]
  expect exclusions(mirror + ["iso -> @disk", "@disk/home -> /"], counts) == ["docs/iso", "home"]
}

test "a link below an outside folder is no way in to it" {
  lines = ["docs/x -> @disk/x", "docs/disk -> @disk", "@disk/doc -> /docs"]
  expect exclusions(lines, [("doc", 900)]) == ["doc"]
}

fn random_requests(mirror: Mirror, seed: u64, limit: Int) -> List<Int> {
  var rng = random.new(seed)
  mirror.edges.map(edge => if edge.is_link() { rng.below(limit) } else { 0 })
}

test "with outside trees too, no other choice among twelve links does less harm" {
  seed = u64(each(0..200))
  mirror = disks(seed, 12)
  requests = random_requests(mirror, seed, 6)
  least = least_harm(mirror, requests)
  is_excluded = choice_for(mirror, requests) catch Stranded { .. } {
    expect least.0 == Int.max_value()
    return
  }

  expect harm_of(is_excluded, requests) == least
}

test "links that leave no choice don't count toward the twelve" {
  seed = u64(each(0..120))
  sketch = tangle(seed, 12)
  var mirror = sketch.mirror(), requests = sketch.requests()
  least = least_harm(mirror, requests)

  // Each disk has one way in, and a link back that has to go.
  for folder in 1..=6 {
    disk = mirror.add_outside_top("/disk{folder}")
    mirror.add_link(Edge { from: folder, name: "out", to: disk, kind: :link })
    mirror.add_link(Edge { from: disk, name: "back", to: folder, kind: :link })
    requests.extend([0, 1])
  }

  is_excluded = choice_for(mirror, requests)
  expect harm_of(is_excluded, requests) == (least.0 + 6, least.1 + 6)
}

test "however many links, no visitor loses one if hiding unused ones would do" {
  seed = u64(each(0..300))
  mirror = disks(seed, 40)
  some_choice = choice_for(mirror, random_requests(mirror, seed, 99)) catch Stranded { .. } {
    return
  }

  var requests = random_requests(mirror, seed + 1, 2)
  for edge, is_excluded in some_choice {
    if is_excluded { requests[edge] = 0 }
  }

  expect harm_of(choice_for(mirror, requests), requests).0 == 0
}

test "a kept link stays, however little it's used" {
  ring = ["a/b -> /b", "b/c -> /c", "c/a -> /a"]
  counts = [("b/c", 5), ("c/a", Int.max_value() - 5)]
  expect exclusions(ring, counts, kept: ["b"]) == ["b/c"]
  expect exclusions(ring, counts, kept: ["b", "c"]) == ["c/a"]
}

test "with kept links, no other choice that spares them does less harm" {
  seed = u64(each(0..100))
  mirror = if each(true, false) { disks(seed, 11) } else { tangle(seed, 11).mirror() }
  requests = random_requests(mirror, seed, 6)
  choices = good_choices(mirror)
  var rng = random.new(seed)
  for _ in 0..20 {
    kept = rng.below(1 << 11) & rng.below(1 << 11)
    sparing = choices.filter(choice => (choice & kept) == 0)
    is_excluded = choice_for(mirror, requests, flags_of(mirror, kept)) catch _ {
      expect sparing.is_empty()
      continue
    }

    expect harm_of(is_excluded, requests)
      == sparing.map(choice => harm_of(flags_of(mirror, choice), requests)).min()
  }
}

test "however many links, any that one choice leaves open can be kept, at no visitor's cost" {
  seed = u64(each(0..300))
  mirror = disks(seed, 40)
  var requests = random_requests(mirror, seed, 99), is_kept = mirror.no_edges()
  some_choice = choice_for(mirror, requests, is_kept) catch Stranded { .. } { return }
  var rng = random.new(seed + 1)
  for at, edge in mirror.edges {
    is_open_link = edge.is_link() and not some_choice[at]
    is_kept[at] = is_open_link and rng.below(4) == 0
    requests[at] = if is_open_link and not is_kept[at] { rng.below(2) } else { 0 }
  }

  is_excluded = choice_for(mirror, requests, is_kept)
  expect harm_of(is_excluded, requests).0 == 0
  for edge, kept in is_kept { expect not (kept and is_excluded[edge]) }
}

test "kept links, and those that they doom, don't count toward the twelve" {
  seed = u64(each(0..120))
  sketch = tangle(seed, 12)
  var mirror = sketch.mirror(), requests = sketch.requests()
  least = least_harm(mirror, requests)
  for folder in 1..=6 {
    side = mirror.add_folder(0, "side{folder}")
    mirror.add_link(Edge { from: folder, name: "out", to: side, kind: :link })
    mirror.add_link(Edge { from: side, name: "back", to: folder, kind: :link })
    requests.extend([0, 0, 1])
  }

  is_excluded = choice_for(mirror, requests, links_named(mirror, ["out"]))
  expect harm_of(is_excluded, requests) == (least.0 + 6, least.1 + 6)
}

test "links that are on no loop once the doomed ones are gone don't count toward the twelve" {
  seed = u64(each(0..120))
  sketch = tangle(seed, 12)
  var mirror = sketch.mirror(), rng = random.new(seed)
  least = least_harm(mirror, sketch.requests())

  // Many ways lead from `first` through the tangle to `last`. The link back has to go, because it
  // leads to the top, or else because of the kept link.
  first = if each(true, false) { mirror.add_folder(0, "first") } else { 0 }
  last = if each(true, false) {
    mirror.add_folder(0, "last")
  } else {
    mirror.add_outside_top("/last")
  }

  mirror.add_link(Edge { from: last, name: "back", to: first, kind: :link })
  if first != 0 {
    mirror.add_link(Edge { from: first, name: "kept", to: last, kind: :link })
  }

  for n in 0..2 + rng.below(20) {
    mirror.add_link(Edge { from: first, name: "in{n}", to: 1 + rng.below(6), kind: :link })
    mirror.add_link(Edge { from: 1 + rng.below(6), name: "out{n}", to: last, kind: :link })
  }

  var requests = sketch.requests()
  while requests.size < mirror.edges.size { requests.push(rng.below(6)) }
  is_back = links_named(mirror, ["back"])
  is_excluded = choice_for(mirror, requests, links_named(mirror, ["kept"]))
  expect harm_of(is_excluded, requests) == (least.0 + harm_of(is_back, requests).0, least.1 + 1)
}
