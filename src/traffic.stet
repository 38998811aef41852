// Request counts, and the links that the requests pass through.
import ./address { Address }
import ./mirror { Mirror, top }

pub table BadLine | message: LogLine {
  no_count        | "expected a count and then an address, as in \"12 /latest/app.tar\""
  too_many        | "the counts add up to more than 2^63 - 1"
}

pub data AddressCount { address: Text, count: Int }

// The requests that pass through one link.
pub data Usage {
  count: Int = 0,
  addresses: List<AddressCount> = [],  // the most requested first
}

data Visits { count: Int, links: List<Int> }

pub type Traffic {
  pub readonly base: List<Text>,  // the address at which the mirror's top is served
  pub readonly total: Int = 0,  // every other count is part of this one, so none overflows
  pub readonly elsewhere: Int = 0,  // requests that aren't for an address at or below `base`
  by_address: Map<Text, Visits> = Map(),  // only the addresses that pass through a link
}

pub fn Traffic.new(take base: List<Text>) -> Traffic { Traffic { base } }

// Takes a line such as "  12 /latest/app.tar", which is what `uniq -c` prints. Anyone can put
// nonsense in a log, so an address that makes no sense is counted as elsewhere, and isn't an error.
pub fn Traffic.add_line(edit self, mirror: Mirror, line: [u8]) {
  text = line.trim()
  if text.is_empty() or text.starts_with("#") { return }

  count_end = text.find_where(byte => byte.is_space()) else text.size
  digits = text[..count_end]
  if not digits.all(byte => byte.is_digit()) { fail BadLine.no_count }
  count = digits.to_int() else fail BadLine.too_many
  @total = @total.checked_add(count) else fail BadLine.too_many

  if address.parse(text[count_end..].trim()) is some(asked)
      and asked.names.first_items(@base.size) == @base {
    @add(mirror, asked, count)
  } else {
    @elsewhere += count
  }
}

fn Traffic.add(edit self, mirror: Mirror, asked: Address, count: Int) {
  links = links_crossed(mirror, asked.names[@base.size..])
  if count > 0 and not links.is_empty() {
    @by_address.get_or_insert(asked.text(), Visits { count: 0, links }).count += count
  }
}

// Follows an address for as long as it names folders. A link that's crossed twice is listed once.
fn links_crossed(mirror: Mirror, names: [Text]) -> List<Int> {
  var links = List<Int>(), folder: Int = top, at = 0
  while at < names.size {
    number = mirror.edge_named(folder, names[at]) else break
    edge = mirror.edges[number]
    at += 1
    if edge.is_link() { links.push(number) }
    if edge.kind is :link_above(way_down) {
      if names[at..].first_items(way_down.size) != way_down { break }
      at += way_down.size
    }

    folder = edge.to
  }

  links.sort()
  links.dedup()
  links
}

// How many requests pass through each edge, counting links only.
pub fn Traffic.counts(self, mirror: Mirror) -> List<Int> {
  var counts = List.filled(mirror.edges.size, 0)
  for _, visits in @by_address {
    for link in visits.links { counts[link] += visits.count }
  }

  counts
}

// Has an entry for each excluded link that any request passes through.
pub fn Traffic.usage(self, is_excluded: [Bool]) -> Map<Int, Usage> {
  var by_link = Map<Int, Usage>()
  for address, visits in @by_address {
    for link in visits.links {
      if not is_excluded[link] { continue }
      edit usage = by_link.get_or_insert(link, Usage {})
      usage.count += visits.count
      usage.addresses.push(AddressCount { address, count: visits.count })
    }
  }

  for _, edit usage in by_link {
    usage.addresses.sort_by(row => (-row.count, row.address[..]))
  }

  by_link
}

// A request that passes through several excluded links counts once.
pub fn Traffic.affected(self, is_excluded: [Bool]) -> Int {
  var affected = 0
  for _, visits in @by_address {
    if visits.links.any(link => is_excluded[link]) { affected += visits.count }
  }

  affected
}
