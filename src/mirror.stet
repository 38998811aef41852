// A mirror as a crawler sees it: the real folders are the nodes, and each name that leads from one
// to another is an edge. Folders and edges are numbered from 0, in the order that they're added.
//
// The real folders make trees. One is the mirror's own, and any others are outside it, where only
// links lead.
import graph
import system

pub const top = 0  // The number of the mirror's own folder.

pub type EdgeKind =
  | subfolder
  | link
  // A link to an unsurveyed folder above the top of a tree, with the names that lead from there
  // back down to that top.
  | link_above(List<Text>)

// Names are spelled as `system.decode_file_name` gives them, so they may stand for any bytes.
pub data Edge { from: Size, name: Text, to: Size, kind: EdgeKind }

pub fn Edge.is_link(self) -> Bool { @kind is not :subfolder }

// The names that a visitor adds to an address to cross this edge.
pub fn Edge.names(self) -> List<Text> {
  var names: List<Text> = [@name]
  if @kind is :link_above(way_down) { names.extend(way_down) }
  names
}

// As on any disk, no folder has two entries with the same name.
pub spec fn has_distinct_names(edges: [Edge]) -> Bool {
  every a in 0..edges.size {
    every b in 0..edges.size {
      a == b
        or edges[a].from != edges[b].from
        or system.unescaped_name(edges[a].name) != system.unescaped_name(edges[b].name)
    }
  }
}

pub type Mirror {
  pub readonly edges: List<Edge> = [],
  // For each folder, its parent's edge to it. The top of a tree has none.
  pub readonly parent_edges: List<Size?> = [none],
  // The top of each outside tree, with its real, absolute path.
  pub readonly outside_tops: Map<Int, Text> = Map(),
  edges_by_name: Map<(Int, Text), Size> = Map(),
}
  claim @parent_edges.size > 0

  // A folder that has a parent is a real subfolder of it.
  claim every folder, parent_edge in @parent_edges {
    if parent_edge is some(edge) {
      edge < @edges.size and @edges[edge].kind is :subfolder and @edges[edge].to == folder
    }
  }

  // Edges join known folders, and it takes a link to lead back to an earlier one.
  claim every edge in @edges {
    edge.from < @parent_edges.size
      and edge.to < @parent_edges.size
      and (edge.kind is not :subfolder or edge.from < edge.to)
  }

  // The index by name has every edge, and is never stale.
  claim every edge in @edges { @edges_by_name.has((edge.from, edge.name)) }
  claim every key, at in @edges_by_name {
    at < @edges.size and @edges[at].from == key.0 and @edges[at].name == key.1
  }

pub fn Mirror.new() -> Mirror { Mirror {} }

pub fn Mirror.folder_count(self) -> Int { @parent_edges.size }

pub fn Mirror.link_count(self) -> Int { @edges.count(edge => edge.is_link()) }

// A flag for each edge, with none of them set.
pub fn Mirror.no_edges(self) -> List<Bool> { List.filled(@edges.size, false) }

// Returns the new folder's number.
pub fn Mirror.add_folder(edit self, parent: Size, name: Str) -> Size {
  require parent < @folder_count()

  folder = @folder_count()
  @edges_by_name[(parent, name)] = @edges.size
  @parent_edges.push(@edges.size)
  @edges.push(Edge { from: parent, name, to: folder, kind: :subfolder })
  folder
}

// Begins a tree outside the mirror, and returns the new folder's number.
pub fn Mirror.add_outside_top(edit self, real_path: Str) -> Size {
  folder = @folder_count()
  @parent_edges.push(none)
  @outside_tops[folder] = real_path
  folder
}

pub fn Mirror.add_link(edit self, take link: Edge) {
  require link.is_link(), link.from < @folder_count(), link.to < @folder_count()

  @edges_by_name[(link.from, link.name)] = @edges.size
  @edges.push(link)
}

pub fn Mirror.edge_named(self, folder: Int, name: Str) -> Size? {
  claim match result {
    some(at) => at < @edges.size and @edges[at].from == folder and @edges[at].name == name
    none => every edge in @edges { edge.from != folder or edge.name != name }
  }

  @edges_by_name.get((folder, name))
}

// Returns the folder at these names below the top, if they're all real folders.
pub fn Mirror.real_folder_at(self, names: [Text]) -> Size? {
  var folder: Size = top
  for name in names {
    edge = @edges[try @edge_named(folder, name)]
    if edge.is_link() { return none }
    folder = edge.to
  }

  folder
}

// The top of the tree that a folder is in.
pub fn Mirror.top_of(self, folder: Size) -> Size {
  var at = folder
  while @parent_edges[at] is some(edge) { at = @edges[edge].from }
  at
}

// The names that lead to a folder from the top of its tree, without any link.
pub fn Mirror.path_to(self, folder: Int) -> List<Text> { @path_by(@parent_edges, folder) }

// The names that lead to a folder, given the last edge of the way to each one.
pub fn Mirror.path_by(self, last_edges: [Size?], folder: Int) -> List<Text> {
  var names = List<Text>(), at = folder
  while last_edges[at] is some(edge) {
    names.push(@edges[edge].name)
    at = @edges[edge].from
  }

  names.reverse()
  names
}

// The names that lead from the top of its tree to where a link or a subfolder is stored.
pub fn Mirror.path_of(self, edge: Int) -> List<Text> {
  var names = @path_to(@edges[edge].from)
  names.push(@edges[edge].name)
  names
}

// Lists the edges that leave each folder.
pub fn Mirror.exits(self, is_wanted: fn(Int) -> Bool) -> List<List<Int>> {
  var exits = List.filled(@folder_count(), List<Int>())
  for at, edge in @edges {
    if is_wanted(at) { exits[edge.from].push(at) }
  }

  exits
}

pub fn Mirror.graph_of(self, is_wanted: fn(Int) -> Bool) -> graph.Graph {
  var pairs = List<(Int, Int)>()
  for at, edge in @edges {
    if is_wanted(at) { pairs.push((edge.from, edge.to)) }
  }

  graph.Graph.from_edges(@folder_count(), pairs)
    else panic("edges join known folders, and there are fewer than a billion")
}
