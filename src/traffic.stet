// Request counts, and the links that the requests pass through.
import ./address { Address }
import ./mirror { Edge, Mirror, has_distinct_names, top }
import ./promises { Walk, is_crawl }

part proofs/traffic

pub table BadLine | message: LogLine {
  no_count        | "expected a count and then an address, as in \"12 /latest/app.tar\""
  too_many        | "the counts add up to more than 2^63 - 1"
}

pub data AddressCount { address: Text, count: Int }

// The requests that pass through one link.
pub data Usage {
  count: Int = 0,
  addresses: List<AddressCount> = [],  // the most requested first
}

data Visits { count: Int, links: List<Int> }

pub type Traffic {
  pub readonly base: List<Text>,  // the address at which the mirror's top is served
  pub readonly total: Int = 0,  // every other count is part of this one, so none overflows
  pub readonly elsewhere: Int = 0,  // requests that aren't for an address at or below `base`
  by_address: Map<Text, Visits> = Map(),  // only the addresses that pass through a link
}

pub fn Traffic.new(take base: List<Text>) -> Traffic { Traffic { base } }

// Takes a line such as "  12 /latest/app.tar", which is what `uniq -c` prints. Anyone can put
// nonsense in a log, so an address that makes no sense is counted as elsewhere, and isn't an error.
pub fn Traffic.add_line(edit self, mirror: Mirror, line: [u8]) {
  text = line.trim()
  if text.is_empty() or text.starts_with("#") { return }

  count_end = text.find_where(byte => byte.is_space()) else text.size
  digits = text[..count_end]
  if not digits.all(byte => byte.is_digit()) { fail BadLine.no_count }
  count = digits.to_int() else fail BadLine.too_many
  @total = @total.checked_add(count) else fail BadLine.too_many

  if address.parse(text[count_end..].trim()) is some(asked)
      and asked.names.first_items(@base.size) == @base {
    @add(mirror, asked, count)
  } else {
    @elsewhere += count
  }
}

fn Traffic.add(edit self, mirror: Mirror, asked: Address, count: Int) {
  links = links_crossed(mirror, asked.names[@base.size..])
  if count > 0 and not links.is_empty() {
    @by_address.get_or_insert(asked.text(), Visits { count: 0, links }).count += count
  }
}

// The names that a visitor adds to an address along a walk.
spec fn names_across(edges: [Edge], walk: [Int]) -> [[u8]] {
  last = walk.last() else return []
  edge = edges.get(last) else return []
  before = names_across(edges, walk[..walk.size - 1]) + [edge.name.bytes]
  if edge.kind is :link_above(way_down) { before + way_down } else { before }
}

// Whether an address begins with this way from the top, as far as the name of its last edge.
spec fn begins_with(names: [[u8]], edges: [Edge], walk: [Int]) -> Bool {
  is_crawl(edges, walk)
    and walk.size > 0
    and (
      names_across(edges, walk[..walk.size - 1]) + [edges[walk[walk.size - 1]].name.bytes]
    ).is_prefix_of(names)
}

spec fn passes_through(names: [[u8]], edges: [Edge], edge: Int) -> Bool {
  any walk: Walk {
    begins_with(names, edges, walk.edges) and walk.edges[walk.edges.size - 1] == edge
  }
}

// Follows an address for as long as it names folders. A link that's crossed twice is listed once.
fn links_crossed(mirror: Mirror, names: [Text]) -> List<Int> {
  spec edges = mirror.edges
  claim every i in 1..result.size { result[i - 1] < result[i] }
  claim every link in result {
    0 <= link < edges.size
      and edges[link].kind is not :subfolder
      and passes_through(names, edges, link)
  }

  claim if has_distinct_names(edges) {
    every link in 0..edges.size {
      if edges[link].kind is not :subfolder and passes_through(names, edges, link) {
        result.has(link)
      }
    }
  }

  var links = List<Int>(), folder: Int = top, at = 0
  spec var walk: List<Int> = []
  while at < names.size {
    invariant 0 <= at <= names.size and is_crawl(edges, walk) and folder == end_of(edges, walk)
    invariant names_across(edges, walk) == names[..at]
    invariant every link in links {
      0 <= link < edges.size
        and edges[link].kind is not :subfolder
        and passes_through(names, edges, link)
    }

    invariant every edge in walk { edges[edge].kind is :subfolder or links.has(edge) }

    number = mirror.edge_named(folder, names[at]) else break
    edge = mirror.edges[number]
    proof one_more_edge(names, edges, walk, at, number)
    spec walk = walk + [Int(number)]
    at += 1
    if edge.is_link() { links.push(number) }
    if edge.kind is :link_above(way_down) {
      if names[at..].first_items(way_down.size) != way_down { break }
      at += way_down.size
    }

    folder = edge.to
  }

  prove is_crawl(edges, walk) and goes_no_further(names, edges, walk)
  prove every edge in walk { edges[edge].kind is :subfolder or links.has(edge) }
  proof only_this_walk(names, edges, walk)
  links.sort()
  links.dedup()
  links
}

// How many requests pass through each edge, counting links only.
pub fn Traffic.counts(self, mirror: Mirror) -> List<Int> {
  var counts = List.filled(mirror.edges.size, 0)
  for _, visits in @by_address {
    for link in visits.links { counts[link] += visits.count }
  }

  counts
}

// Has an entry for each excluded link that any request passes through.
pub fn Traffic.usage(self, is_excluded: [Bool]) -> Map<Int, Usage> {
  var by_link = Map<Int, Usage>()
  for address, visits in @by_address {
    for link in visits.links {
      if not is_excluded[link] { continue }
      edit usage = by_link.get_or_insert(link, Usage {})
      usage.count += visits.count
      usage.addresses.push(AddressCount { address, count: visits.count })
    }
  }

  for _, edit usage in by_link {
    usage.addresses.sort_by(row => (-row.count, row.address[..]))
  }

  by_link
}

// A request that passes through several excluded links counts once.
pub fn Traffic.affected(self, is_excluded: [Bool]) -> Int {
  var affected = 0
  for _, visits in @by_address {
    if visits.links.any(link => is_excluded[link]) { affected += visits.count }
  }

  affected
}
