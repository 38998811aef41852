// Reads a mirror from the disk. The walk follows no link, so it ends however the links loop. Linux
// is asked where each link leads, so the answer is the one that a web server would get.
import file_details
import file_trees
import io
import system
import ./mirror { Edge, EdgeKind, Mirror, top }

const max_path_bytes = 4095  // Linux's PATH_MAX, less the final NUL.

// `path` is from the top of the mirror, and `target` is the real, absolute path of a folder.
pub data OutsideLink { path: List<Text>, target: Text }

pub data Scan {
  mirror: Mirror = Mirror.new(),
  outside_links: List<OutsideLink> = [],
  // What couldn't be read. A loop may be hiding behind any of these.
  gaps: List<io.Error> = [],
}

// A link that leads out isn't followed, so it may hide a loop just as a gap may.
pub fn Scan.is_complete(self) -> Bool { @gaps.is_empty() and @outside_links.is_empty() }

data FolderLink { from: Size, name: Text, path: Text, target: Text }

// One pass over the disk, with the path and the target of each folder link that it met.
data Reading { found: Scan, links: List<(Text, Text)> }

// Enough to get past any one change: at worst it spoils the second, and the last two agree.
const max_readings = 4

// A sync may move a folder while it's being read, and nothing reports that: the walk misses it, or
// its links look broken. So the mirror is read until two readings in a row agree.
//
// Fails only if the mirror's own folder can't be opened.
pub fn scan(root: Path) -> Scan {
  var latest = read_once(root)
  for _ in 1..max_readings {
    earlier = replace(edit latest, read_once(root))
    if latest.agrees_with(earlier) { return latest.found }
  }

  latest.found.gaps.push(io.error(root, :changed))
  latest.found
}

// Files may come and go, and so may folders that no link involves, since no loop depends on them.
fn Reading.agrees_with(self, other: Reading) -> Bool {
  @links == other.links and @found.gaps == other.found.gaps
}

fn read_once(root: Path) -> Reading {
  root_folder = io.Folder.open_to_read(root)
  real_root = io.real_path(root)
  var found = Scan {}, links = List<FolderLink>()
  var folder_at_depth: List<Size> = [top]
  file_trees.walk_in(root_folder, entry => {
    match entry.event {
      :found(:folder) => {
        folder_at_depth.truncate(entry.depth)
        parent = folder_at_depth[entry.depth - 1]
        folder_at_depth.push(found.mirror.add_folder(parent, system.decode_file_name(entry.name)))
      }
      :found(:link) => {
        path = system.decode_file_name(entry.relative_path)
        led_to = folder_behind("{real_root}/{path}") catch e {
          found.gaps.push(root_folder.error(path, e.reason))
          return :skip
        }

        if led_to is some(target) {
          from = folder_at_depth[entry.depth - 1]
          name = system.decode_file_name(entry.name)
          links.push(FolderLink { from, name, path, target })
        }
      }
      :failed(reason) => {
        found.gaps.push(root_folder.error(system.decode_file_name(entry.relative_path), reason))
      }
      :found(_) | :leaving(..) => {}
    }

    :enter
  })

  // A link may lead to a folder that the walk hadn't reached yet, so they're all added last.
  root_names = names_in(real_root)
  for link in links { found.add_link(link, root_folder, root_names) }
  Reading { found, links: links.map(link => (link.path, link.target)) }
}

// Returns the real path of the folder that a link leads to. It's none if the link leads to a file
// or is broken, since a visitor stops there.
fn folder_behind(link_path: Str) -> Text? {
  // Links may lead anywhere, and only their targets' kinds and paths are looked at.
  path = system.any_path(link_path)
  metadata = file_details.metadata(path, follow: true) catch e {
    // Where our own path fits, :invalid is the link's fault. It's in a circle of links that never
    // reaches a folder, or its target is too long to name anything.
    if e.reason is :invalid and system.raw_name_bytes(link_path).size <= max_path_bytes {
      return none
    }

    fail e
  }

  if (try metadata).kind is :folder { io.real_path(path) } else { none }
}

fn Scan.add_link(edit self, link: FolderLink, root_folder: io.Folder, root_names: [Text]) {
  target_names = names_in(link.target)
  if names_below(root_names, target_names) is some(names) {
    to = @mirror.real_folder_at(names) else {
      // The walk didn't see that folder, as when it's new or its parent can't be listed.
      @gaps.push(root_folder.error(link.path, :changed))
      return
    }

    @mirror.add_link(Edge { from: link.from, name: link.name, to, kind: :link })
  } else if names_below(target_names, root_names) is some(way_down) {
    kind = EdgeKind.link_above(way_down)
    @mirror.add_link(Edge { from: link.from, name: link.name, to: top, kind })
  } else {
    @outside_links.push(OutsideLink { path: names_in(link.path), target: link.target })
  }
}

fn names_in(path: Str) -> List<Text> {
  path.split('/').filter(name => not name.is_empty()).map(name => "{name}")
}

// Returns the rest of `path`, if it's `folder` or below it.
fn names_below(folder: [Text], path: [Text]) -> List<Text>? {
  if path.first_items(folder.size) == folder { copy path[folder.size..] } else { none }
}
