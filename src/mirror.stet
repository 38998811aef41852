// A mirror as a crawler sees it: the real folders are the nodes, and each name that leads from one
// to another is an edge. Folders and edges are numbered from 0, in the order that they're added.
import system

pub const top = 0  // The number of the mirror's own folder.

pub type EdgeKind =
  | subfolder
  | link
  // A link to a folder above the mirror, with the names that lead from there back down to the top.
  | link_above(List<Text>)

// Names are spelled as `system.decode_file_name` gives them, so they may stand for any bytes.
pub data Edge { from: Size, name: Text, to: Size, kind: EdgeKind }

pub fn Edge.is_link(self) -> Bool { @kind is not :subfolder }

// The names that a visitor adds to an address to cross this edge.
pub fn Edge.names(self) -> List<Text> {
  var names: List<Text> = [@name]
  if @kind is :link_above(way_down) { names.extend(way_down) }
  names
}

// As on any disk, no folder has two entries with the same name.
pub spec fn has_distinct_names(edges: [Edge]) -> Bool {
  every a in 0..edges.size {
    every b in 0..edges.size {
      a == b
        or edges[a].from != edges[b].from
        or system.unescaped_name(edges[a].name) != system.unescaped_name(edges[b].name)
    }
  }
}

pub type Mirror {
  pub readonly edges: List<Edge> = [],
  // For each folder but the top, its parent's edge to it. Folder 1 has the first.
  pub readonly parent_edges: List<Size> = [],
  edges_by_name: Map<(Int, Text), Size> = Map(),
}
  // Each folder is a real subfolder of an earlier one.
  claim every at, edge in @parent_edges {
    edge < @edges.size
      and @edges[edge].kind is :subfolder
      and @edges[edge].to == at + 1
      and @edges[edge].from <= at
  }

  // Edges join known folders, and it takes a link to lead back to an earlier one.
  claim every edge in @edges {
    edge.from <= @parent_edges.size
      and edge.to <= @parent_edges.size
      and (edge.kind is not :subfolder or edge.from < edge.to)
  }

  // The index by name has every edge, and is never stale.
  claim every edge in @edges { @edges_by_name.has((edge.from, edge.name)) }
  claim every key, at in @edges_by_name {
    at < @edges.size and @edges[at].from == key.0 and @edges[at].name == key.1
  }

pub fn Mirror.new() -> Mirror { Mirror {} }

pub fn Mirror.folder_count(self) -> Int { @parent_edges.size + 1 }

pub fn Mirror.link_count(self) -> Int { @edges.size - @parent_edges.size }

// Returns the new folder's number.
pub fn Mirror.add_folder(edit self, parent: Size, name: Str) -> Size {
  require parent < @folder_count()

  folder = @folder_count()
  @edges_by_name[(parent, name)] = @edges.size
  @parent_edges.push(@edges.size)
  @edges.push(Edge { from: parent, name, to: folder, kind: :subfolder })
  folder
}

pub fn Mirror.add_link(edit self, take link: Edge) {
  require link.is_link(), link.from < @folder_count(), link.to < @folder_count()

  @edges_by_name[(link.from, link.name)] = @edges.size
  @edges.push(link)
}

pub fn Mirror.edge_named(self, folder: Int, name: Str) -> Size? {
  claim match result {
    some(at) => at < @edges.size and @edges[at].from == folder and @edges[at].name == name
    none => every edge in @edges { edge.from != folder or edge.name != name }
  }

  @edges_by_name.get((folder, name))
}

// Returns the folder at these names below the top, if they're all real folders.
pub fn Mirror.real_folder_at(self, names: [Text]) -> Size? {
  var folder: Size = top
  for name in names {
    edge = @edges[try @edge_named(folder, name)]
    if edge.is_link() { return none }
    folder = edge.to
  }

  folder
}

// The names that lead from the top to a folder without any link.
pub fn Mirror.path_to(self, folder: Int) -> List<Text> {
  var names = List<Text>(), at = folder
  while at != top {
    edge = @edges[@parent_edges[at - 1]]
    names.push(edge.name)
    at = edge.from
  }

  names.reverse()
  names
}

// The names that lead from the top to where a link or a subfolder is stored.
pub fn Mirror.path_of(self, edge: Int) -> List<Text> {
  var names = @path_to(@edges[edge].from)
  names.push(@edges[edge].name)
  names
}
