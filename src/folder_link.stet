// A link to a folder as the disk has it, and where it leads.
import ./real_paths { parent_and_name, way_down }

// Where a link is stored.
pub type Place =
  | inside(Text)   // by its path from the top of the mirror
  | outside(Text)  // by its real path

// `target` is a real path.
pub data FolderLink { place: Place, target: Text }

pub fn FolderLink.name(self) -> Str {
  match @place {
    :inside(path) | :outside(path) => parent_and_name(path).1
  }
}

pub type Lead =
  | into_mirror
  | above_mirror(Str)  // with the way back down to the mirror
  | above_itself(Str)  // outside the mirror, with the way back down to the link's own folder
  | out                // to any other folder, which is what --follow surveys

pub fn FolderLink.lead(self, real_root: Str) -> Lead {
  if way_down(real_root, @target) is not none { return :into_mirror }
  if way_down(@target, real_root) is some(way) { return :above_mirror(way) }
  if @place is :outside(path) and way_down(@target, parent_and_name(path).0) is some(way) {
    return :above_itself(way)
  }

  :out
}
