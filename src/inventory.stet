// What one pass over the disk meets: the real folders, which it adds to a Mirror, and the links,
// which aren't edges yet.
import io
import system
import ./folder_link { FolderLink }
import ./mirror { Mirror, top }
import ./outside { read_outside }
import ./real_paths { names_in, parent_and_name, way_down }
import ./walk { Snags, walk }

pub type Inventory {
  pub readonly root: io.Folder,
  pub readonly real_root: Text,
  pub readonly links: List<FolderLink> = [],
  pub readonly holders: List<Size> = [],  // for each link, the folder that it's in
  pub readonly snags: Snags = Snags {},
  outside_folders: Map<Text, Size> = Map(),  // by real path
}

// `mirror` has only its top at first. Fails only if the mirror's own folder can't be read.
pub fn take_inventory(root: Path, follow: Bool, edit mirror: Mirror) -> Inventory {
  var inventory = Inventory { root: io.Folder.open_to_read(root), real_root: io.real_path(root) }
  inventory.add_inside(edit mirror)
  if follow { inventory.add_outside(edit mirror) }
  inventory
}

// Returns the surveyed folder that has this real path.
pub fn Inventory.folder_at(self, mirror: Mirror, real_path: Str) -> Size? {
  match way_down(@real_root, real_path) {
    some(way) => mirror.real_folder_at(names_in(way))
    none => @outside_folders.get(real_path)
  }
}

fn Inventory.add_inside(edit self, edit mirror: Mirror) {
  var folder_at_depth: List<Size> = [top]
  walk(@root, @real_root, edit @snags, entry => {
    folder_at_depth.truncate(entry.depth)
    holder = folder_at_depth[entry.depth - 1]
    if entry.target is some(target) {
      @links.push(FolderLink { place: :inside(entry.path), target })
      @holders.push(holder)
    } else {
      folder_at_depth.push(mirror.add_folder(holder, entry.name))
    }

    true
  })
}

fn Inventory.add_outside(edit self, edit mirror: Mirror) {
  real_paths = read_outside(edit @links, @real_root, edit @snags)

  // Byte order puts each folder after its parent.
  for (_, path) in real_paths.map(path => (system.raw_name_bytes(path), path[..])).sorted() {
    (parent_path, name) = parent_and_name(path)
    @outside_folders[path] = match @outside_folders.get(parent_path) {
      some(parent) => mirror.add_folder(parent, name)
      none => mirror.add_outside_top(path)
    }
  }

  for link in @links {
    if link.place is :outside(path) { @holders.push(@outside_folders[parent_and_name(path).0]) }
  }
}
