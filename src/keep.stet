// The addresses that the maintainer keeps open, and the links that they pass through.
import system
import ./address
import ./mirror { has_distinct_names }
import ./scan { Scan }
import ./stranded { leaves_no_choice }
import ./traffic { links_crossed, passes_through }

// `names` are those below the base.
pub data KeptAddress { typed: Text, names: List<Text> }

pub table Problem      | message: LogLine {
  malformed            | "it isn't an address, such as /latest/manual/"
  outside_base         | "it isn't under --base"
  clashes              | "no choice would then end every loop and reach every folder"
  clashes_with_earlier | "with the addresses before it, no choice would end every loop and reach every folder"
}

pub data CantKeep { typed: Text, problem: Problem }

CantKeep is Shown {
  fn text(self) -> LogLine {
    heading = system.unquoted_line("can't keep {@typed}")
    "{heading}: {@problem.message}"
  }
}

pub fn read_kept(arguments: [Text], base: [Text]) -> List<KeptAddress> {
  arguments.map(typed => {
    asked = address.parse_logged(system.raw_name_bytes(typed))
      else fail CantKeep { typed, problem: :malformed }
    if not asked.is_under(base) { fail CantKeep { typed, problem: :outside_base } }
    KeptAddress { typed, names: copy asked.names[base.size..] }
  })
}

// The mirror shows an address only as far as the survey went. The scan traces it beyond that.
spec fn KeptAddress.has_link(self, scan: Scan, link: Int) -> Bool {
  edges = scan.mirror.edges
  scan.links_traced(@names).has(link)
    or (0 <= link < edges.size
      and edges[link].kind is not :subfolder
      and passes_through(@names, edges, link))
}

fn KeptAddress.links(self, scan: Scan) -> List<Int> {
  claim if has_distinct_names(scan.mirror.edges) {
    every link in 0..scan.mirror.edges.size { result.has(link) == @has_link(scan, link) }
  }

  links_crossed(scan.mirror, @names) + scan.links_traced(@names)
}

pub fn KeptAddress.passes_no_link(self, scan: Scan) -> Bool { @links(scan).is_empty() }

pub spec fn is_on_a_kept_address(kept: [KeptAddress], scan: Scan, link: Int) -> Bool {
  any each in kept { each.has_link(scan, link) }
}

// Returns whether each edge is a link that one of the addresses passes through.
pub fn kept_links(scan: Scan, kept: [KeptAddress]) -> List<Bool> {
  claim never panics
  claim terminates
  claim result.size == scan.mirror.edges.size
  claim if has_distinct_names(scan.mirror.edges) {
    every at in 0..result.size { result[at] == is_on_a_kept_address(kept, scan, at) }
  }

  var is_kept = scan.mirror.no_edges()
  for link in kept.flat_map(each => each.links(scan)) { is_kept[link] = true }
  is_kept
}

// Neither the order of the addresses nor a repeat changes which links are kept.
pub proof fn order_is_ignored(scan: Scan, a: List<KeptAddress>, b: List<KeptAddress>) {
  require has_distinct_names(scan.mirror.edges)
  require a.all(each => b.has(each)), b.all(each => a.has(each))
  claim kept_links(scan, a) == kept_links(scan, b)
}

// Names the first address that leaves no choice. All of them together have to leave none.
pub fn first_clash(scan: Scan, kept: [KeptAddress]) -> CantKeep {
  at = List
    .filled_by(kept.size, last => last)
    .partition_point(last => not clash(scan, kept[..last + 1]))
  problem: Problem = if clash(scan, kept[at..at + 1]) { :clashes } else { :clashes_with_earlier }
  CantKeep { typed: kept[at].typed, problem }
}

fn clash(scan: Scan, kept: [KeptAddress]) -> Bool {
  leaves_no_choice(scan.mirror, kept_links(scan, kept))
}
