// Makes the links of an inventory into edges. A link may lead to a folder that the walk hadn't
// reached yet, so this waits until every folder is known.
import ./folder_link { FolderLink }
import ./inventory { Inventory }
import ./mirror { Edge, Mirror, top }
import ./real_paths { names_in }

// `path` is from the top of the mirror, and `target` is the real, absolute path of a folder.
pub data OutsideLink { path: List<Text>, target: Text }

// The links that make no edge, because their targets weren't surveyed.
pub data LeftOut {
  outside_links: List<OutsideLink> = [],  // those that weren't followed
  unseen: List<FolderLink> = [],  // those to a folder of the mirror that the walk didn't see
}

pub fn add_links(edit mirror: Mirror, inventory: Inventory) -> LeftOut {
  var left_out = LeftOut {}
  for at, link in inventory.links {
    if take edge_for(link, inventory.holders[at], mirror, inventory) is some(edge) {
      mirror.add_link(edge)
    } else if link.place is :inside(path) and link.lead(inventory.real_root) is :out {
      left_out.outside_links.push(OutsideLink { path: names_in(path), target: link.target })
    } else {
      left_out.unseen.push(link)
    }
  }

  left_out
}

// Returns none if the link leads to a folder that wasn't surveyed, and has no way back down.
fn edge_for(link: FolderLink, from: Size, mirror: Mirror, inventory: Inventory) -> Edge? {
  name = link.name()
  match link.lead(inventory.real_root) {
    :into_mirror | :out => Edge {
      from,
      name,
      to: try inventory.folder_at(mirror, link.target),
      kind: :link,
    }
    :above_mirror(way) => Edge { from, name, to: top, kind: :link_above(names_in(way)) }
    :above_itself(way) => edge_up(mirror, from, name, way)
  }
}

// Climbs from a link's folder toward its target, which is a level up for each name in `way`. If the
// tree ends first, the link leads back down to its top, by the names that are left.
fn edge_up(mirror: Mirror, from: Size, name: Str, way: Str) -> Edge {
  var to = from, names = names_in(way)
  while not names.is_empty() and mirror.parent_edges[to] is some(edge) {
    to = mirror.edges[edge].from
    _ = names.pop()
  }

  Edge { from, name, to, kind: if names.is_empty() { :link } else { :link_above(names) } }
}
