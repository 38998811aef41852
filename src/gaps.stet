// Names each place that a reading couldn't survey, with its reason.
import io
import system { FsError }
import ./folder_link { FolderLink }
import ./inventory { Inventory }
import ./real_paths { names_in, way_down }

// Returns the places that couldn't be read, and then the `unseen` links, each of which leads to a
// folder of the mirror that the walk didn't see.
pub fn gaps_of(inventory: Inventory, unseen: [FolderLink]) -> List<io.Error> {
  reasons = Map.of(inventory.snags.gaps, gap => (gap.path, gap.reason))
  inventory.snags.gaps + unseen.map(link => {
    reason = why_unseen(link.target, inventory, reasons)
    match link.place {
      :inside(path) => inventory.root.error(path, reason)
      :outside(path) => io.Error { path, reason }
    }
  })
}

// The walk misses a folder that's at or below a gap. Any other must have come since.
fn why_unseen(real_path: Str, inventory: Inventory, reasons: Map<Text, FsError>) -> FsError {
  names = names_in(way_down(inventory.real_root, real_path) else panic("it's in the mirror"))
  for depth in 1..=names.size {
    if reasons.get(inventory.root.name_of(names[..depth].join("/"))) is some(reason) {
      return reason
    }
  }

  :changed
}
