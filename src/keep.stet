// The addresses that the maintainer keeps open, and the links that they pass through.
import system
import ./address
import ./mirror { Edge, Mirror, has_distinct_names }
import ./stranded { leaves_no_choice }
import ./traffic { links_crossed, passes_through }

// `names` are those below the base.
pub data KeptAddress { typed: Text, names: List<Text> }

pub table Problem      | message: LogLine {
  malformed            | "it isn't an address, such as /latest/manual/"
  outside_base         | "it isn't under --base"
  clashes              | "no choice would then end every loop and reach every folder"
  clashes_with_earlier | "with the addresses before it, no choice would end every loop and reach every folder"
}

pub data CantKeep { typed: Text, problem: Problem }

CantKeep is Shown {
  fn text(self) -> LogLine {
    heading = system.unquoted_line("can't keep {@typed}")
    "{heading}: {@problem.message}"
  }
}

pub fn read_kept(arguments: [Text], base: [Text]) -> List<KeptAddress> {
  arguments.map(typed => {
    asked = address.parse_logged(system.raw_name_bytes(typed))
      else fail CantKeep { typed, problem: :malformed }
    if not asked.is_under(base) { fail CantKeep { typed, problem: :outside_base } }
    KeptAddress { typed, names: copy asked.names[base.size..] }
  })
}

pub fn KeptAddress.passes_no_link(self, mirror: Mirror) -> Bool {
  links_crossed(mirror, @names).is_empty()
}

pub spec fn is_on_a_kept_address(kept: [KeptAddress], edges: [Edge], edge: Int) -> Bool {
  any each in kept { passes_through(each.names, edges, edge) }
}

// Returns whether each edge is a link that one of the addresses passes through.
pub fn kept_links(mirror: Mirror, kept: [KeptAddress]) -> List<Bool> {
  claim result.size == mirror.edges.size
  claim if has_distinct_names(mirror.edges) {
    every at, edge in mirror.edges {
      result[at] == (edge.kind is not :subfolder and is_on_a_kept_address(kept, mirror.edges, at))
    }
  }

  var is_kept = mirror.no_edges()
  for each in kept {
    for link in links_crossed(mirror, each.names) { is_kept[link] = true }
  }

  is_kept
}

// Neither the order of the addresses nor a repeat changes which links are kept.
pub proof fn order_is_ignored(mirror: Mirror, a: List<KeptAddress>, b: List<KeptAddress>) {
  require has_distinct_names(mirror.edges)
  require a.all(each => b.has(each)), b.all(each => a.has(each))
  claim kept_links(mirror, a) == kept_links(mirror, b)
}

// Names the first address that leaves no choice. All of them together have to leave none.
pub fn first_clash(mirror: Mirror, kept: [KeptAddress]) -> CantKeep {
  at = List
    .filled_by(kept.size, last => last)
    .partition_point(last => not clash(mirror, kept[..last + 1]))
  problem: Problem = if clash(mirror, kept[at..at + 1]) { :clashes } else { :clashes_with_earlier }
  CantKeep { typed: kept[at].typed, problem }
}

fn clash(mirror: Mirror, kept: [KeptAddress]) -> Bool {
  leaves_no_choice(mirror, kept_links(mirror, kept))
}
