// Request counts, and the links that the requests pass through.
import ./address { Address }
import ./mirror { Edge, Mirror, has_distinct_names, top }
import ./promises { Walk, is_crawl }

part proofs/traffic

pub data AddressCount { address: Text, count: Int }

// The requests that pass through one link.
pub data Usage {
  count: Int = 0,
  addresses: List<AddressCount> = [],  // the most requested first
}

data Visits { count: Int, links: List<Int> }

pub type Traffic {
  pub readonly base: List<Text>,  // the address at which the mirror's top is served
  pub readonly total: Int = 0,  // every other count is part of this one, so none overflows
  pub readonly elsewhere: Int = 0,  // requests that aren't for an address at or below `base`
  by_address: Map<Text, Visits> = Map(),  // only the addresses that pass through a link
}
  // No request can count twice for a link.
  claim every _, visits in @by_address { is_rising(visits.links) }

spec fn is_rising(links: [Int]) -> Bool {
  every i in 0..links.size {
    every j in 0..i { links[j] < links[i] }
  }
}

pub spec fn Traffic.requests_through(self, link: Int) -> Int {
  @by_address.values().sum(visits => if visits.links.has(link) { visits.count } else { 0 })
}

pub fn Traffic.new(take base: List<Text>) -> Traffic { Traffic { base } }

pub fn Traffic.has_room_for(self, count: Int) -> Bool { @total.checked_add(count) is not none }

// Adds `count` requests for an address, which is none if it made no sense.
pub fn Traffic.tally(edit self, mirror: Mirror, logged: Address?, count: Int) {
  require count >= 0, @has_room_for(count)

  @total += count
  if logged is some(asked) and asked.is_under(@base) {
    @add(mirror, asked, count)
  } else {
    @elsewhere += count
  }
}

fn Traffic.add(edit self, mirror: Mirror, asked: Address, count: Int) {
  require count >= 0

  // The request counts once for each link that it passes through, and for nothing else.
  claim if has_distinct_names(mirror.edges) {
    every link, edge in mirror.edges {
      @requests_through(link)
        == (old self).requests_through(link)
          + if edge.kind is not :subfolder
              and passes_through(asked.names[@base.size..], mirror.edges, link) {
                count
              } else {
                0
              }
    }
  }

  links = links_crossed(mirror, asked.names[@base.size..])
  if count == 0 or links.is_empty() { return }

  edit visits = @by_address.get_or_insert(asked.text(), Visits { count: 0, links })
  if visits.links != links { panic("an address always passes through the same links") }
  visits.count += count
}

// The names that a visitor adds to an address along a walk.
spec fn names_across(edges: [Edge], walk: [Int]) -> [[u8]] {
  last = walk.last() else return []
  edge = edges.get(last) else return []
  before = names_across(edges, walk[..walk.size - 1]) + [edge.name.bytes]
  if edge.kind is :link_above(way_down) { before + way_down } else { before }
}

// Whether an address begins with this way from the top, as far as the name of its last edge.
spec fn begins_with(names: [[u8]], edges: [Edge], walk: [Int]) -> Bool {
  is_crawl(edges, walk)
    and walk.size > 0
    and (
      names_across(edges, walk[..walk.size - 1]) + [edges[walk[walk.size - 1]].name.bytes]
    ).is_prefix_of(names)
}

pub spec fn passes_through(names: [[u8]], edges: [Edge], edge: Int) -> Bool {
  any walk: Walk {
    begins_with(names, edges, walk.edges) and walk.edges[walk.edges.size - 1] == edge
  }
}

// Follows an address for as long as it names folders. A link that's crossed twice is listed once.
pub fn links_crossed(mirror: Mirror, names: [Text]) -> List<Int> {
  spec edges = mirror.edges
  claim is_rising(result)
  claim every link in result {
    0 <= link < edges.size
      and edges[link].kind is not :subfolder
      and passes_through(names, edges, link)
  }

  claim if has_distinct_names(edges) {
    every link in 0..edges.size {
      if edges[link].kind is not :subfolder and passes_through(names, edges, link) {
        result.has(link)
      }
    }
  }

  var links = List<Int>(), folder: Int = top, at = 0
  spec var walk: List<Int> = []
  while at < names.size {
    invariant 0 <= at <= names.size and is_crawl(edges, walk) and folder == end_of(edges, walk)

    // The walk so far accounts for all the names that have been read.
    invariant names_across(edges, walk) == names[..at]
    invariant every link in links {
      0 <= link < edges.size
        and edges[link].kind is not :subfolder
        and passes_through(names, edges, link)
    }

    number = mirror.edge_named(folder, names[at]) else break
    edge = mirror.edges[number]
    proof one_more_edge(names, edges, walk, at, number)
    spec walk = walk + [Int(number)]
    at += 1
    if edge.is_link() { links.push(number) }
    if edge.kind is :link_above(way_down) {
      if names[at..].first_items(way_down.size) != way_down { break }
      at += way_down.size
    }

    folder = edge.to
  }

  prove every edge in walk { edges[edge].kind is :subfolder or links.has(edge) }
  proof only_this_walk(names, edges, walk)
  links.sort()
  links.dedup()
  links
}

// How many requests pass through each edge, counting links only.
pub fn Traffic.counts(self, mirror: Mirror) -> List<Int> {
  claim result.size == mirror.edges.size
  claim every link, count in result { count == @requests_through(link) }

  var counts = List.filled(mirror.edges.size, 0)
  for _, visits in @by_address {
    for link in visits.links { counts[link] += visits.count }
  }

  counts
}

// Has an entry for each excluded link that any request passes through.
pub fn Traffic.usage(self, is_excluded: [Bool]) -> Map<Int, Usage> {
  claim every link, excluded in is_excluded {
    if excluded {
      count_in(result, link) == @requests_through(link)
        and is_permutation(rows_in(result, link), rows_through(@by_address.entry_list(), link))
    }
  }

  spec entries = @by_address.entry_list()
  spec var done = 0
  var by_link = Map<Int, Usage>()
  for address, visits in @by_address {
    invariant done == entries.size - _rest.size()
    invariant every link, excluded in is_excluded {
      if excluded {
        count_in(by_link, link) == rows_in(by_link, link).sum(row => row.count)
          and rows_in(by_link, link) == rows_through(entries[..done], link)
      }
    }

    add_row(edit by_link, AddressCount { address, count: visits.count }, visits.links, is_excluded)
    spec done += 1
  }

  for _, edit usage in by_link {
    usage.addresses.sort_by(row => (-row.count, row.address[..]))
  }

  by_link
}

fn add_row(edit by_link: Map<Int, Usage>, row: AddressCount, links: [Int], is_excluded: [Bool]) {
  proved require is_rising(links)
  claim every link, excluded in is_excluded {
    if excluded {
      count_in(by_link, link)
          == count_in(old by_link, link) + (if links.has(link) { row.count } else { 0 })
        and rows_in(by_link, link)
          == rows_in(old by_link, link) + if links.has(link) { [row] } else { [] }
    }
  }

  for at, crossed in links {
    invariant every link, excluded in is_excluded {
      if excluded {
        count_in(by_link, link)
            == count_in(old by_link, link) + (if links[..at].has(link) { row.count } else { 0 })
          and rows_in(by_link, link)
            == rows_in(old by_link, link) + if links[..at].has(link) { [row] } else { [] }
      }
    }

    if not is_excluded[crossed] { continue }
    edit usage = by_link.get_or_insert(crossed, Usage {})
    usage.count += row.count
    usage.addresses.push(row)
  }
}

spec fn count_in(by_link: Map<Int, Usage>, link: Int) -> Int {
  if by_link.get(link) is some(usage) { usage.count } else { 0 }
}

spec fn rows_in(by_link: Map<Int, Usage>, link: Int) -> [AddressCount] {
  if by_link.get(link) is some(usage) { usage.addresses } else { [] }
}

spec fn rows_through(entries: [MapEntry<Text, Visits>], link: Int) -> [AddressCount] {
  entries
    .filter(entry => entry.value.links.has(link))
    .map(entry => AddressCount { address: entry.key, count: entry.value.count })
}

// A request that passes through several excluded links counts once.
pub fn Traffic.affected(self, is_excluded: [Bool]) -> Int {
  claim result
    == @by_address.values()
      .sum(visits => if (any link in visits.links { is_excluded.get(link) == true }) {
        visits.count
      } else {
        0
      })

  var affected = 0
  for _, visits in @by_address {
    if visits.links.any(link => is_excluded[link]) { affected += visits.count }
  }

  affected
}
