// Mirrors for the other tests to use.
import random
import ./mirror { Edge, Mirror, top }
import ./real_paths { names_in }

fn make_folders(edit mirror: Mirror, names: [Text]) -> Size {
  var folder: Size = top
  for name in names {
    if name.strip_prefix("@") is some(disk) {
      known = mirror.outside_tops.keys().filter(each => mirror.outside_tops[each] == "/{disk}")
      folder = if known is [found] { found } else { mirror.add_outside_top("/{disk}") }
      continue
    }

    folder = match mirror.edge_named(folder, name) {
      some(edge) => mirror.edges[edge].to
      none => mirror.add_folder(folder, name)
    }
  }

  folder
}

// Each line is a folder, such as "a/b", or a link with its target from the top, such as
// "a/b/back -> /a". Every folder that's mentioned is made. A path such as "@disk/a" is in the
// outside tree /disk.
pub fn mirror_of(lines: [Str]) -> Mirror {
  var mirror = Mirror.new()
  for line in lines {
    (path, target) = line.cut_text(" -> ")
    var names = names_in(path)
    if target is some(target_path) {
      name = names.pop() else panic("a link has a name")
      from = make_folders(edit mirror, names)
      to = make_folders(edit mirror, names_in(target_path))
      mirror.add_link(Edge { from, name, to, kind: :link })
    } else {
      _ = make_folders(edit mirror, names)
    }
  }

  mirror
}

// A small mirror for a test to generate. Numbers wrap around to a folder that exists.
pub data Sketch { parents: Parents, links: Links }
pub data SketchLink { from: u8, to: u8, requests: u8 }
pub type Parents = List<u8> where it.size <= 9
pub type Links = List<SketchLink> where it.size <= 24

// Folder n is named dn, and link n is named ln.
pub fn Sketch.mirror(self) -> Mirror { @with_outside_tops([]) }

// The folders with these numbers have no parent, and are outside the mirror.
pub fn Sketch.with_outside_tops(self, tops: [Int]) -> Mirror {
  var mirror = Mirror.new()
  for at, parent in @parents {
    _ = if tops.has(at + 1) {
      mirror.add_outside_top("/d{at + 1}")
    } else {
      mirror.add_folder(Int(parent) % (at + 1), "d{at + 1}")
    }
  }

  count = mirror.folder_count()
  for at, link in @links {
    from = Int(link.from) % count
    mirror.add_link(Edge { from, name: "l{at}", to: Int(link.to) % count, kind: :link })
  }

  mirror
}

// A mirror with a subfolder, and three outside trees of the same shape, with links at random from
// one tree to another. The first two are from the mirror.
pub fn disks(seed: u64, link_count: Int) -> Mirror {
  var mirror = Sketch { parents: [0, 0, 2, 0, 4, 0, 6], links: [] }.with_outside_tops([2, 4, 6])
  var rng = random.new(seed)
  for at in 0..link_count {
    tree = if at < 2 { 0 } else { rng.below(4) }
    other = (tree + 1 + rng.below(3)) % 4
    from = 2 * tree + rng.below(2)
    mirror.add_link(Edge { from, name: "l{at}", to: 2 * other + rng.below(2), kind: :link })
  }

  mirror
}

// The slow, plain way to tell whether a visitor can get from one folder to another in one step or
// more, as `result[from][to]`.
pub fn ways(mirror: Mirror, is_open: fn(Int) -> Bool) -> List<List<Bool>> {
  count = mirror.folder_count()
  var leads = List.filled(count, List.filled(count, false))
  for at, edge in mirror.edges {
    if is_open(at) { leads[edge.from][edge.to] = true }
  }

  for via in 0..count {
    for from in 0..count {
      for to in 0..count {
        if leads[from][via] and leads[via][to] { leads[from][to] = true }
      }
    }
  }

  leads
}

pub fn loops(mirror: Mirror, is_open: fn(Int) -> Bool) -> Bool {
  leads = ways(mirror, is_open)
  for folder, row in leads {
    if row[folder] { return true }
  }

  false
}

pub fn reaches_all(mirror: Mirror, is_open: fn(Int) -> Bool) -> Bool {
  not ways(mirror, is_open)[top][1..].has(false)
}

// The flags for the edges, given a bit for each link. A sketch has its links last.
pub fn flags_of(mirror: Mirror, choice: Int) -> List<Bool> {
  count = mirror.link_count()
  List.filled(mirror.edges.size - count, false)
    + List.filled_by(count, link => ((choice >> link) & 1) == 1)
}

pub fn goes_around(mirror: Mirror, edges: [Int]) -> Bool {
  for at, edge in edges {
    if mirror.edges[edge].to != mirror.edges[edges[(at + 1) % edges.size]].from { return false }
  }

  not edges.is_empty()
}

// The flags for the edges, given the names of some links.
pub fn links_named(mirror: Mirror, names: [Str]) -> List<Bool> {
  mirror.edges.map(edge => edge.is_link() and names.has(edge.name))
}

// Every set of links whose exclusion leaves no loop and reaches every folder, as a bit for each.
pub fn good_choices(mirror: Mirror) -> List<Int> {
  List.filled_by(1 << mirror.link_count(), choice => choice).filter(choice => {
    is_excluded = flags_of(mirror, choice)
    not loops(mirror, edge => not is_excluded[edge])
      and reaches_all(mirror, edge => not is_excluded[edge])
  })
}

// Two folders that link to each other, and an alias. Edges 0 and 1 are folders, and 2 to 4 are
// links.
pub fn aliased_pair() -> Mirror {
  mirror_of(["a", "b", "a/to-b -> /b", "b/to-a -> /a", "alias -> /a"])
}
