// Walks a tree for its folders and folder links. The walk follows no link, so it ends however the
// links loop. Linux is asked where each link leads, so the answer is the one that a web server
// would get.
//
// `file_trees.walk` won't do for a tree that's changing. It says nothing of a listed folder that's
// gone, and in a deep tree it gives up on a folder in which a file has changed.
import file_details
import io
import system { FileKind, FsError }
import unix { FileInfo }

const max_path_bytes = 4095  // Linux's PATH_MAX, less the final NUL.

// A folder is opened by its path from an open one above it, so that a deep tree needs few open
// files. This leaves room in that path for one more name.
const max_bytes_below_base = 3000

// `path` is from the top of the walk. Only a link has a `target`, which is a real path.
pub data Entry { depth: Int, name: Str, path: Str, target: Text? }

// What a walk couldn't see.
pub data Snags {
  gaps: List<io.Error> = [],
  // A listed folder was gone. It may have been deleted, or be elsewhere with all its links.
  has_lost_a_folder: Bool = false,
}

fn Snags.miss_folder(edit self, take error: io.Error) {
  if is_gone(error.reason) { @has_lost_a_folder = true } else { @gaps.push(error) }
}

fn is_gone(reason: FsError) -> Bool { reason is :missing | :not_folder | :link }

// An entry of a listing.
data Sight { name: Text, kind: SightKind }

type SightKind = folder | folder_link(Text) | unreadable(FsError)

// A folder that has been entered. In a path, the names below it begin at `path_size`.
data Level { path_size: Size, unvisited: List<Sight> }

// A level that's kept open.
type Base { path_size: Size, folder: io.Folder }

// Visits what's below `root`, depth first and in byte order. `visit` says whether to enter a
// folder. Fails only if `root` can't be listed.
pub fn walk(root: io.Folder, real_root: Str, edit snags: Snags, visit: fn(Entry) -> Bool) {
  contents = list(root, real_root, "", edit snags) catch reason { fail root.error("", reason) }
  var levels: List<Level> = [Level { path_size: 0, unvisited: contents }]
  var bases = List<Base>(), path = ""
  while not levels.is_empty() {
    depth = levels.size
    path.truncate(levels[depth - 1].path_size)
    Sight { name, kind } = levels[depth - 1].unvisited.pop() else {
      if bases.last()?.path_size == path.size { _ = bases.pop() }
      _ = levels.pop()
      continue
    }

    path.add(name)
    match kind {
      :unreadable(reason) => snags.gaps.push(root.error(path, reason))
      :folder_link(target) => _ = visit(Entry { depth, name, path, target })
      :folder => {
        entry = Entry { depth, name, path, target: none }
        folder = open(root, bases, path) catch Unopened { reason, is_there } {
          if not is_there or visit(entry) { snags.miss_folder(root.error(path, reason)) }
          continue
        }

        if not visit(entry) { continue }
        unvisited = list(folder, real_root, path, edit snags) catch reason {
          snags.miss_folder(root.error(path, reason))
          continue
        }

        if unvisited.is_empty() { continue }
        path.push('/')
        levels.push(Level { path_size: path.size, unvisited })
        keep_open(edit bases, Base { path_size: path.size, folder })
      }
    }
  }
}

// Walks the target of a link that leads out of the mirror. If it can't be listed, that's a gap.
pub fn walk_outside(real_root: Str, edit snags: Snags, visit: fn(Entry) -> Bool) {
  // With --follow, the operator asks for whatever the links lead to.
  root = io.Folder.open_to_read(system.any_path(real_root)) catch e { return snags.gaps.push(e) }
  walk(root, real_root, edit snags, visit) catch e { snags.gaps.push(e) }
}

// The new base takes the place of the last, if the one before that is near enough.
fn keep_open(edit bases: List<Base>, take base: Base) {
  before_last = bases.get(bases.size - 2)?.path_size else 0
  if base.path_size - before_last <= max_bytes_below_base { _ = bases.pop() }
  bases.push(base)
}

// A folder that's known to be there counts as surveyed, even if it can't be opened.
data Unopened { reason: FsError, is_there: Bool }

fn open(root: io.Folder, bases: [Base], path: Str) -> io.Folder {
  match bases.last() {
    some(base) => open_below(base.folder, path[base.path_size..])
    none => open_below(root, path)
  }
}

fn open_below(base: io.Folder, path: Str) -> io.Folder {
  base.subfolder(path) catch e {
    if is_gone(e.reason) { fail Unopened { reason: e.reason, is_there: false } }
    metadata = file_details.metadata_in(base, path) catch other {
      fail Unopened { reason: other.reason, is_there: false }
    }

    is_there = metadata?.kind == :folder
    fail Unopened { reason: if is_there { e.reason } else { :missing }, is_there }
  }
}

// Returns the folders and the folder links that are in a folder, with the first name last. The
// links are resolved at once, which gives them little time to move.
fn list(folder: io.Folder, real_root: Str, path: Str, edit snags: Snags) -> List<Sight> {
  var entries = List<unix.Entry>(), is_first = true
  loop {
    match FileInfo.read_names(folder.handle, replace(edit is_first, false)) {
      :ok(batch) if batch.is_empty() => break
      :ok(batch) => entries.append(batch.filter(entry => entry.kind is :folder | :link | :unknown))
      :failed(reason) => fail reason
    }
  }

  entries.sort_by(entry => entry.name[..])
  var sights = List<Sight>()
  if entries.is_empty() { return sights }

  real_path = if path.is_empty() { "{real_root}/" } else { "{real_root}/{path}/" }
  for entry in reverse entries {
    seen: SightKind? = look_at(entry, folder, real_path, edit snags) catch e {
      SightKind.unreadable(e.reason)
    }

    if take seen is some(kind) { sights.push(Sight { name: entry.text(), kind }) }
  }

  sights
}

// Returns none for what a visitor stops at, such as a file, a link to one or a broken link.
// `folder_path` is real, and ends in a slash.
fn look_at(
  entry: unix.Entry,
  folder: io.Folder,
  folder_path: Str,
  edit snags: Snags,
) -> SightKind? {
  kind = if entry.kind is :unknown {
    (try file_details.metadata_in(folder, entry.text())).kind
  } else {
    entry.kind
  }

  if kind is :folder { return :folder }
  if kind is not :link { return none }

  path = folder_path + entry.text()
  behind = kind_behind(path) else {
    // A link also seems broken if its folder has moved since it was opened.
    if kind_behind(folder_path) is none { snags.has_lost_a_folder = true }
    return none
  }

  if behind is :folder { :folder_link(io.real_path(system.any_path(path))) } else { none }
}

// Follows an address from `real_root` as a web server would, whether or not its folders can be
// listed. Returns each name that's reached, after the real path of the folder that it's sought in.
pub fn steps_along(real_root: Str, names: [Text]) -> List<(Text, Text)> {
  var steps = List<(Text, Text)>(), path = "{real_root}"
  for name in names {
    behind = kind_behind(path) catch _ { break }
    if behind != :folder { break }

    // A real path may be too long to ask for, and yet have a link that leads back.
    { steps.push((io.real_path(system.any_path(path)), name)) } catch _ {}
    path.add("/{name}")
  }

  steps
}

// Returns the kind of what a path leads to, or none if it leads nowhere.
fn kind_behind(path: Str) -> FileKind? {
  // Links may lead anywhere, and only their targets' kinds and paths are looked at.
  metadata = file_details.metadata(system.any_path(path), follow: true) catch e {
    // Where our own path fits, :invalid is a link's fault. It's in a circle of links that never
    // reaches a folder, or its target is too long to name anything.
    if e.reason is :invalid and system.raw_name_bytes(path).size <= max_path_bytes { return none }
    fail e
  }

  metadata?.kind
}
