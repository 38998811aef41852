// Reads a mirror from the disk, as often as it takes to get a reading that can be trusted.
import io
import ./folder_link { FolderLink }
import ./gaps { gaps_of }
import ./inventory { Inventory, take_inventory }
import ./linking { OutsideLink, add_links }
import ./mirror { Mirror }
import ./walk { steps_along }

pub type Scan {
  pub readonly mirror: Mirror,
  pub readonly outside_links: List<OutsideLink> = [],  // those that weren't followed
  // What couldn't be read. A loop may be hiding behind any of these.
  pub readonly gaps: List<io.Error> = [],
  // The surveyed links on each address that was to be traced. It's only filled in if the survey is
  // incomplete, since otherwise `mirror` shows where an address goes.
  traced: Map<List<Text>, List<Int>> = Map(),
}
  // Only surveyed links are traced.
  claim every _, links in @traced {
    every link in links {
      0 <= link < @mirror.edges.size and @mirror.edges[link].kind is not :subfolder
    }
  }

pub fn Scan.links_traced(self, names: [Text]) -> [Int] { @traced.get(names) else [] }

// A link that leads out and isn't followed may hide a loop just as a gap may.
pub fn Scan.is_complete(self) -> Bool { @gaps.is_empty() and @outside_links.is_empty() }

// One pass over the disk, with each folder link that it met.
data Reading { found: Scan, links: List<FolderLink>, has_lost_a_folder: Bool }

// Enough to get past any one change: at worst it falls in the second, and the last two agree.
const max_readings = 4

// A folder that's deleted along with its contents may spoil the end of one reading and the next.
const max_spoiled_readings = 3

// A sync may move a folder while it's being read. A reading that finds a listed folder gone is
// spoiled, and isn't trusted. Other moves go unnoticed, so the mirror is read until two readings
// in a row agree.
//
// Each of `to_trace` is an address, as its names below the top. Fails only if the mirror's own
// folder can't be opened.
pub fn scan(root: Path, follow: Bool = false, to_trace: [List<Text>] = []) -> Scan {
  var earlier: Reading? = none, readings = 0, spoiled = 0
  loop {
    var latest = read_once(root, follow, to_trace)
    if latest.has_lost_a_folder {
      spoiled += 1
    } else {
      if earlier is some(other) and latest.agrees_with(other) { return latest.found }
      readings += 1
    }

    if readings == max_readings or spoiled == max_spoiled_readings {
      latest.found.gaps.push(io.error(root, :changed))
      return latest.found
    }

    if not latest.has_lost_a_folder { earlier = latest }
  }
}

// Files may come and go, and so may folders that no link involves, since no loop depends on them.
fn Reading.agrees_with(self, other: Reading) -> Bool {
  @links == other.links
    and @found.gaps == other.found.gaps
    and @found.traced_paths() == other.found.traced_paths()
}

// A link's number isn't the same in each reading.
fn Scan.traced_paths(self) -> List<List<List<Text>>> {
  @traced.map((_, links) => links.map(link => @mirror.path_of(link)))
}

fn read_once(root: Path, follow: Bool = false, to_trace: [List<Text>] = []) -> Reading {
  var mirror = Mirror.new()
  inventory = take_inventory(root, follow, edit mirror)
  left_out = add_links(edit mirror, inventory)
  gaps = gaps_of(inventory, left_out.unseen)
  var found = Scan { mirror, outside_links: left_out.outside_links, gaps }

  has_lost_a_folder = inventory.snags.has_lost_a_folder
  if has_lost_a_folder or not found.is_complete() {
    for names in to_trace { found.trace(names, inventory) }
  }

  Reading { found, links: inventory.links, has_lost_a_folder }
}

// Follows an address on the disk, and notes the surveyed links that it passes through.
fn Scan.trace(edit self, names: [Text], inventory: Inventory) {
  var links = List<Int>()
  for (real_folder, name) in steps_along(inventory.real_root, names) {
    folder = inventory.folder_at(@mirror, real_folder) else continue
    edge = @mirror.edge_named(folder, name) else continue
    if @mirror.edges[edge].is_link() { links.push(edge) }
  }

  @traced[names] = links
}
