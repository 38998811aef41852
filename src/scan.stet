// Reads a mirror from the disk. To follow a link out of the mirror, its target gets a walk of its
// own.
import io
import system { FsError }
import ./mirror { Edge, EdgeKind, Mirror, top }
import ./walk { Snags, steps_along, walk, walk_outside }

// `path` is from the top of the mirror, and `target` is the real, absolute path of a folder.
pub data OutsideLink { path: List<Text>, target: Text }

pub data Scan {
  mirror: Mirror = Mirror.new(),
  outside_links: List<OutsideLink> = [],  // those that weren't followed
  // What couldn't be read. A loop may be hiding behind any of these.
  gaps: List<io.Error> = [],
  // The surveyed links on each address that was to be traced. It's only filled in if the survey is
  // incomplete, since otherwise `mirror` shows where an address goes.
  traced: Map<List<Text>, List<Int>> = Map(),
}

pub fn Scan.links_traced(self, names: [Text]) -> [Int] { @traced.get(names) else [] }

// A link that leads out and isn't followed may hide a loop just as a gap may.
pub fn Scan.is_complete(self) -> Bool { @gaps.is_empty() and @outside_links.is_empty() }

// `path` is from the top of the mirror, or is the real path of a link that's stored outside it.
data FolderLink { from: Size, name: Text, path: Text, target: Text }

// One pass over the disk, with the path and the target of each folder link that it met.
data Reading { found: Scan, links: List<(Text, Text)>, has_lost_a_folder: Bool }

// Enough to get past any one change: at worst it falls in the second, and the last two agree.
const max_readings = 4

// A folder that's deleted along with its contents may spoil the end of one reading and the next.
const max_spoiled_readings = 3

// A sync may move a folder while it's being read. A reading that finds a listed folder gone is
// spoiled, and isn't trusted. Other moves go unnoticed, so the mirror is read until two readings
// in a row agree.
//
// Each of `to_trace` is an address, as its names below the top. Fails only if the mirror's own
// folder can't be opened.
pub fn scan(root: Path, follow: Bool = false, to_trace: [List<Text>] = []) -> Scan {
  var earlier: Reading? = none, readings = 0, spoiled = 0
  loop {
    var latest = read_once(root, follow, to_trace)
    if latest.has_lost_a_folder {
      spoiled += 1
    } else {
      if earlier is some(other) and latest.agrees_with(other) { return latest.found }
      readings += 1
    }

    if readings == max_readings or spoiled == max_spoiled_readings {
      latest.found.gaps.push(io.error(root, :changed))
      return latest.found
    }

    if not latest.has_lost_a_folder { earlier = latest }
  }
}

// Files may come and go, and so may folders that no link involves, since no loop depends on them.
fn Reading.agrees_with(self, other: Reading) -> Bool {
  @links == other.links
    and @found.gaps == other.found.gaps
    and @found.traced_paths() == other.found.traced_paths()
}

// A link's number isn't the same in each reading.
fn Scan.traced_paths(self) -> List<List<List<Text>>> {
  @traced.map((_, links) => links.map(link => @mirror.path_of(link)))
}

fn read_once(root: Path, follow: Bool = false, to_trace: [List<Text>] = []) -> Reading {
  root_folder = io.Folder.open_to_read(root)
  real_root = io.real_path(root)
  var found = Scan {}, links = List<FolderLink>(), snags = Snags {}
  var folder_at_depth: List<Size> = [top]
  walk(root_folder, real_root, edit snags, entry => {
    folder_at_depth.truncate(entry.depth)
    from = folder_at_depth[entry.depth - 1]
    match entry.target {
      some(target) => links.push(FolderLink { from, name: entry.name, path: entry.path, target })
      none => folder_at_depth.push(found.mirror.add_folder(from, entry.name))
    }

    true
  })

  root_names = names_in(real_root)
  outside = if follow { read_outside(links, root_names, edit snags) } else { Outside {} }
  found.gaps = snags.gaps
  outside_folders = add_outside_folders(edit found.mirror, outside.folders.keys())
  for (path, target) in outside.links {
    (folder, name) = parent_and_name(path)
    links.push(FolderLink { from: outside_folders[folder], name, path, target })
  }

  // A link may lead to a folder that the walk hadn't reached yet, so they're all added last.
  reasons = Map.of(snags.gaps, gap => (gap.path, gap.reason))
  for link in links {
    found.add_link(link, root_folder, root_names, outside_folders, reasons)
  }

  if snags.has_lost_a_folder or not found.is_complete() {
    for names in to_trace {
      found.traced[names] = steps_along(real_root, names).filter_map(((folder, name)) => {
        link_at(found.mirror, root_names, outside_folders, folder, name)
      })
    }
  }

  Reading {
    found,
    links: links.map(link => (link.path, link.target)),
    has_lost_a_folder: snags.has_lost_a_folder,
  }
}

// The folders outside the mirror, and the links there with their targets, all by their real paths.
// They can't be numbered as they're met, since a later link may lead to an earlier one's parent.
data Outside { folders: Set<Text> = Set(), links: List<(Text, Text)> = [] }

fn read_outside(links: [FolderLink], root_names: [Text], edit snags: Snags) -> Outside {
  var outside = Outside {}
  for link in links {
    if leads_out(link.target, root_names) { outside.read_tree(link.target, edit snags) }
  }

  var followed = 0
  while followed < outside.links.size {
    (path, target) = outside.links[followed]
    followed += 1
    is_above_itself = path.starts_with("{target}/")
    if leads_out(target, root_names) and not is_above_itself {
      outside.read_tree(target, edit snags)
    }
  }

  outside
}

fn leads_out(target: Str, root_names: [Text]) -> Bool {
  names = names_in(target)
  names_below(root_names, names) is none and names_below(names, root_names) is none
}

// Reads a folder and all that's below it, apart from what has been read already.
fn Outside.read_tree(edit self, real_path: Str, edit snags: Snags) {
  if not @folders.add(real_path) { return }

  walk_outside(real_path, edit snags, entry => {
    path = "{real_path}/{entry.path}"
    target = entry.target else return @folders.add(path)
    @links.push((path, target))
    false
  })
}

// Adds the folders in byte order, which puts each after its parent, and returns their numbers.
fn add_outside_folders(edit mirror: Mirror, real_paths: [Text]) -> Map<Text, Size> {
  var numbers = Map<Text, Size>()
  for (_, path) in real_paths.map(path => (system.raw_name_bytes(path), path[..])).sorted() {
    (parent_path, name) = parent_and_name(path)
    numbers[path] = match numbers.get(parent_path) {
      some(parent) => mirror.add_folder(parent, name)
      none => mirror.add_outside_top(path)
    }
  }

  numbers
}

fn parent_and_name(real_path: Str) -> (Str, Str) {
  (parent, some(name)) = real_path.cut_last('/') else panic("a real path is absolute")
  (parent, name)
}

fn Scan.add_link(
  edit self,
  link: FolderLink,
  root_folder: io.Folder,
  root_names: [Text],
  outside_folders: Map<Text, Size>,
  gap_reasons: Map<Text, FsError>,
) {
  target_names = names_in(link.target)
  if names_below(root_names, target_names) is some(names) {
    to = @mirror.real_folder_at(names) else {
      reason = why_unseen(names, root_folder, gap_reasons)
      @gaps.push(
        if @mirror.top_of(link.from) == top {
          root_folder.error(link.path, reason)
        } else {
          io.Error { path: link.path, reason }
        }
      )
      return
    }

    @mirror.add_link(Edge { from: link.from, name: link.name, to, kind: :link })
  } else if names_below(target_names, root_names) is some(way_down) {
    kind = EdgeKind.link_above(way_down)
    @mirror.add_link(Edge { from: link.from, name: link.name, to: top, kind })
  } else if @above_own_tree(link, target_names) is some(edge) {
    @mirror.add_link(edge)
  } else if outside_folders.get(link.target) is some(to) {
    @mirror.add_link(Edge { from: link.from, name: link.name, to, kind: :link })
  } else {
    @outside_links.push(OutsideLink { path: names_in(link.path), target: link.target })
  }
}

// The walk misses a folder that's at or below a gap. Any other must have come since.
fn why_unseen(names: [Text], root_folder: io.Folder, gap_reasons: Map<Text, FsError>) -> FsError {
  for depth in 1..=names.size {
    if gap_reasons.get(root_folder.name_of(names[..depth].join("/"))) is some(reason) {
      return reason
    }
  }

  :changed
}

// Returns the surveyed link with this name in the folder with this real path, if there is one.
fn link_at(
  mirror: Mirror,
  root_names: [Text],
  outside_folders: Map<Text, Size>,
  real_folder: Str,
  name: Str,
) -> Int? {
  folder = match names_below(root_names, names_in(real_folder)) {
    some(names) => try mirror.real_folder_at(names)
    none => try outside_folders.get(real_folder)
  }

  edge = try mirror.edge_named(folder, name)
  if mirror.edges[edge].is_link() { edge } else { none }
}

// If a link leads above the outside tree that it's stored in, returns the edge back to its top.
fn Scan.above_own_tree(self, link: FolderLink, target_names: [Text]) -> Edge? {
  to = @mirror.top_of(link.from)
  way_down = try names_below(target_names, names_in(try @mirror.outside_tops.get(to)))
  if way_down.is_empty() { return none }
  Edge { from: link.from, name: link.name, to, kind: :link_above(way_down) }
}

fn names_in(path: Str) -> List<Text> {
  path.split('/').filter(name => not name.is_empty()).map(name => "{name}")
}

// Returns the rest of `path`, if it's `folder` or below it.
fn names_below(folder: [Text], path: [Text]) -> List<Text>? {
  if path.first_items(folder.size) == folder { copy path[folder.size..] } else { none }
}
