// Chooses the links to exclude, so that few requests are affected, and then so that few links are.
// Finding the very best choice is NP-hard (it's a minimum feedback arc set), so that's only done
// for small regions. Every folder keeps a way in, and no kept link is excluded.
import ./doomed { doomed_links }
import ./entrances { Entrances }
import ./maze { Maze }
import ./mirror { Mirror }
import ./promises
import ./regions { Region }
import ./reserve { reserve_ways_in }
import ./stranded { refuse_if_stranded }
import ./ways_left { WaysLeft }

// Trying every choice among this many links takes about a millisecond at worst.
const max_exact_links = 12

// `requests` says how many requests pass through each edge, and `is_kept` whether it has to stay.
// Returns whether each is excluded.
pub fn choose(mirror: Mirror, regions: [Region], requests: [Int], is_kept: [Bool]) -> List<Bool> {
  require requests.size == mirror.edges.size, is_kept.size == mirror.edges.size
  claim if succeeds {
    promises.keeps_promises(mirror, result) and promises.spares(is_kept, result)
  }

  claim fails == not promises.has_a_choice(mirror, is_kept)

  refuse_if_stranded(mirror, is_kept)
  is_excluded = propose(mirror, regions, requests, is_kept)
  if not promises.check(mirror, is_excluded) { panic("the exclusions failed their check") }
  if not promises.check_kept(is_kept, is_excluded) { panic("a kept link was excluded") }
  is_excluded
}

fn propose(mirror: Mirror, regions: [Region], requests: [Int], is_kept: [Bool]) -> List<Bool> {
  costs = costs_of(mirror, requests)
  entrances = Entrances.new(mirror, is_kept)
  is_doomed = doomed_links(mirror, entrances)
  reserved = reserve_ways_in(mirror, entrances, is_doomed, costs)
  is_on_a_loop = edges_on_loops(mirror, is_doomed)

  // A doomed link goes however popular it is.
  var is_excluded = copy is_doomed
  var maze = Maze.new(mirror), ways_left = WaysLeft.new(mirror, is_doomed)
  for region in regions {
    // A kept link or a last way in stays, however little it's used.
    var undecided = List<Int>()
    for link in region.links {
      if is_doomed[link] { continue }
      if is_kept[link] or ways_left.is_last(link) { maze.open(link) } else { undecided.push(link) }
    }

    undecided.sort_by(link => -costs[link])

    // A link whose loops all went with the doomed ones is never excluded, so the exact search
    // leaves it out, and it doesn't count toward the limit. The heuristic still gets it. An open
    // link affects which of several loops the maze finds first, so leaving it out there too would
    // change some mirrors' choices.
    contested = undecided.filter(link => is_on_a_loop[link])
    var excluded = cheap_exclusions_around(reserved, edit maze, undecided, costs)
    if contested.size <= max_exact_links {
      budget = total_cost(excluded, costs)
      if cheapest_below(budget, edit maze, edit ways_left, contested, costs) is some(better) {
        excluded = better
      }
    }

    for link in excluded { is_excluded[link] = true }
  }

  is_excluded
}

// What it costs to exclude each edge. One request outweighs all the links together, so their number
// only settles ties.
fn costs_of(mirror: Mirror, requests: [Int]) -> List<i128> {
  request_cost = mirror.link_count() + 1
  requests.map(count => i128(count) * request_cost + 1)
}

// Returns whether each edge that isn't doomed is on a loop of such edges.
fn edges_on_loops(mirror: Mirror, is_doomed: [Bool]) -> List<Bool> {
  components = mirror.graph_of(edge => not is_doomed[edge]).strongly_connected_components().labels
  mirror.edges.map(edge => components[edge.from] == components[edge.to])
}

// The heuristic knows nothing of ways in, so the reserved ones are held open while it chooses among
// the other `links`.
fn cheap_exclusions_around(
  reserved: Set<Int>,
  edit maze: Maze,
  links: [Int],
  costs: [i128],
) -> List<Int> {
  held_open = links.filter(link => reserved.has(link))
  for link in held_open { maze.open(link) }
  excluded = cheap_exclusions(edit maze, links.filter(link => not reserved.has(link)), costs)

  // The maze looks for a link to close among a folder's latest first. In the other order, a folder
  // with thousands of reserved links would take time that grows with their square.
  for link in reverse held_open { maze.close(link) }
  excluded
}

// The local-ratio method of Demetrescu and Finocchi. The links are opened one by one. Each loop
// that appears charges all of its links what the poorest has left of its cost, and those that run
// out are closed. So a link that many loops share is closed in place of many slightly cheaper ones.
//
// `links` are closed, and in order of falling cost. They're closed again afterward.
fn cheap_exclusions(edit maze: Maze, links: [Int], costs: [i128]) -> List<Int> {
  var funds = Map.of(links, link => (link, costs[link]))
  for link in links {
    maze.open(link)
    while funds[link] > 0 and maze.loop_through(link) is some(edges) {
      payers = edges.filter(edge => funds.has(edge))
      charge = payers.map(payer => funds[payer]).min() else panic("the loop has `link` in it")
      for payer in payers {
        funds[payer] -= charge
        if funds[payer] == 0 { maze.close(payer) }
      }
    }
  }

  // A link's loops may all have been broken elsewhere since it was closed, so each gets a second
  // try.
  var excluded = Set<Int>()
  for link in links {
    if funds[link] > 0 { continue }
    if maze.loop_through(link) is none { maze.open(link) } else { excluded.add(link) }
  }

  for link in links {
    if not excluded.has(link) { maze.close(link) }
  }

  excluded.keys()
}

// Returns the cheapest exclusions among `links` that leave no loop and a way in to each folder, if
// they cost less than `budget`. `links` are closed, and are closed again afterward.
fn cheapest_below(
  budget: i128,
  edit maze: Maze,
  edit ways_left: WaysLeft,
  links: [Int],
  costs: [i128],
) -> List<Int>? {
  if budget <= 0 { return none }
  link = links.first() else return []

  var if_open: List<Int>? = none
  if maze.loop_through(link) is none {
    maze.open(link)
    if_open = cheapest_below(budget, edit maze, edit ways_left, links[1..], costs)
    maze.close(link)
  }

  if ways_left.is_last(link) { return if_open }

  to_beat = if if_open is some(excluded) { total_cost(excluded, costs) } else { budget }
  ways_left.exclude(link)
  if_excluded = cheapest_below(to_beat - costs[link], edit maze, edit ways_left, links[1..], costs)
  ways_left.restore(link)
  var others = if_excluded else return if_open
  others.push(link)
  others
}

fn total_cost(links: [Int], costs: [i128]) -> i128 { links.sum(link => costs[link]) }
