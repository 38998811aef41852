// Whether every loop can be ended while every folder keeps a way in, and the kept links stay open.
//
// It can be exactly when a search by entrances enters every folder. If it does, the edges that go
// forward in its order will do. If it doesn't, each folder that's left over has an edge from
// another such folder that has to stay open, and those edges make a loop.
import printf
import system
import ./entrances { EntranceSearch, Entrances }
import ./maze { Maze }
import ./mirror { Edge, Mirror, top }
import ./promises {
  Choice, Walk, has_a_choice, has_loop, is_loop, is_reachable, is_walk, keeps_every_folder, spares,
}

part proofs/stranded

pub data Stranded { real_path: Text }

Stranded is Shown {
  fn text(self) -> LogLine {
    path = system.unquoted_line(printf.replace_control_chars(@real_path))
    "can't end every loop and still reach {path}"
  }
}

// There's a choice, but only if a kept link goes.
pub data TooMuchKept {}

pub fn refuse_if_stranded(mirror: Mirror, is_kept: [Bool]) {
  require is_kept.size == mirror.edges.size
  claim if fails { not has_a_choice(mirror, is_kept) }

  if not leaves_no_choice(mirror, is_kept) { return }
  if not leaves_no_choice(mirror, mirror.no_edges()) { fail TooMuchKept {} }
  fail Stranded { real_path: mirror.outside_tops[top_to_name(mirror)] }
}

pub fn leaves_no_choice(mirror: Mirror, is_kept: [Bool]) -> Bool {
  require is_kept.size == mirror.edges.size
  claim if result { not has_a_choice(mirror, is_kept) }

  if mirror.outside_tops.is_empty() and not is_kept.has(true) { return false }

  entrances = Entrances.new(mirror, is_kept)
  var search = EntranceSearch.new(mirror, entrances)
  search.run([top], _ => true)
  is_entered = List.filled_by(mirror.folder_count(), folder => search.has_entered(folder))
  if not is_entered.has(false) { return false }
  if not passes_check(mirror, is_kept, is_entered) {
    panic("the search for entered folders failed its check")
  }

  prove every choice: Choice {
    if spares(is_kept, choice.is_excluded) and keeps_every_folder(mirror, choice.is_excluded) {
      has_loop(mirror.edges, choice.is_excluded)
    }
  } by {
    keeping_leftovers_loops(mirror, is_kept, choice.is_excluded, is_entered)
  }

  true
}

// This checks the search by entrances, so it decides for itself which edges are fixed.
fn passes_check(mirror: Mirror, is_kept: [Bool], is_entered: [Bool]) -> Bool {
  require is_kept.size == mirror.edges.size, is_entered.size == mirror.folder_count()
  claim if result { is_closed(mirror, is_kept, is_entered) }

  var is_held_back = List.filled(mirror.folder_count(), false)
  for at, edge in mirror.edges {
    invariant is_held_back.size == is_entered.size and every folder in 0..is_entered.size {
      if is_held_back[folder] {
        waits_for_a_leftover(mirror.edges, is_kept, is_entered, folder, at)
      }
    }

    if not is_entered[edge.from] and (is_kept[at] or not edge.is_link()) {
      is_held_back[edge.to] = true
    }
  }

  (is_entered[top] or is_held_back[top]) and mirror.edges.all(edge => {
    not is_entered[edge.from] or is_entered[edge.to] or is_held_back[edge.to]
  })
}

// A folder may be lost to one choice and not to another, so this looks for one that's lost even to
// a crawl that's aimed at it. There's none if each can be reached, but not all at once.
fn top_to_name(mirror: Mirror) -> Int {
  entrances = Entrances.new(mirror, mirror.no_edges())
  var is_reached = crawl(mirror, entrances, _ => true)

  // A tree that's entered below its top is the cause, and the others only lie behind one.
  entered_trees = Set.of(
    mirror.edges.filter(edge => is_reached[edge.to]).map(edge => Int(mirror.top_of(edge.to)))
  )
  lost = mirror.outside_tops.keys()
    .filter(folder => not is_reached[folder])
    .sorted_by(folder => not entered_trees.has(folder))
  for goal in lost {
    if is_reached[goal] { continue }

    // From a folder below the goal, every way to the goal is a loop.
    aimed = crawl(mirror, entrances, folder => folder == goal or mirror.top_of(folder) != goal)
    if not aimed[goal] { return goal }
    for folder, edit reached in is_reached { reached = reached or aimed[folder] }
  }

  lost[0]
}

// Returns whether each folder is reached from the top, by opening links only where they make no
// loop. Entrances go first, since they never stand in another link's way.
fn crawl(mirror: Mirror, entrances: Entrances, may_enter: fn(Size) -> Bool) -> List<Bool> {
  exits = mirror.exits(_ => true)
  var maze = Maze.new(mirror), is_reached = List.filled(mirror.folder_count(), false)
  var waiting = Deque<Int>(), folder: Size? = top
  while folder is some(from) {
    is_reached[from] = true
    for exit in exits[from] {
      if entrances.is_entrance[exit] { waiting.push_front(exit) } else { waiting.push_back(exit) }
    }

    folder = none
    while folder is none and waiting.pop_front() is some(exit) {
      edge = mirror.edges[exit]
      if is_reached[edge.to] or not may_enter(edge.to) { continue }
      if edge.is_link() {
        if maze.loop_through(exit) is not none { continue }
        maze.open(exit)
      }

      folder = edge.to
    }
  }

  is_reached
}
