// A mirror whose links can be opened and closed, to ask whether one more link would make a loop.
import ./mirror { Mirror }

pub type Maze {
  ends: List<Ends>,  // for each edge
  forward: Search,
  backward: Search,
}

data Ends { from: Size, to: Size }

// At first, only the real subfolders are open.
pub fn Maze.new(mirror: Mirror) -> Maze {
  var maze = Maze {
    ends: mirror.edges.map(edge => Ends { from: edge.from, to: edge.to }),
    forward: Search.new(mirror.folder_count()),
    backward: Search.new(mirror.folder_count()),
  }

  for at, edge in mirror.edges {
    if not edge.is_link() { maze.open(at) }
  }

  maze
}

pub fn Maze.open(edit self, edge: Int) {
  Ends { from, to } = @ends[edge]
  @forward.steps[from].push(Step { edge, folder: to })
  @backward.steps[to].push(Step { edge, folder: from })
}

pub fn Maze.close(edit self, edge: Int) {
  Ends { from, to } = @ends[edge]
  @forward.remove_step(from, edge)
  @backward.remove_step(to, edge)
}

// Returns the edges of a loop that begins with `link`, open or not, and goes on by open edges.
//
// It searches from both ends, an edge at a time, and stops when either runs out. So a link to the
// top of a huge tree costs only as much as the few folders that lead to the link.
pub fn Maze.loop_through(edit self, link: Int) -> List<Int>? {
  Ends { from, to } = @ends[link]
  @forward.restart(to)
  @backward.restart(from)
  var meeting: Int = to
  while not @backward.has_reached(meeting) {
    meeting = try @backward.advance()
    if @forward.has_reached(meeting) { break }
    meeting = try @forward.advance()
  }

  var edges = @forward.edges_back_from(meeting)
  edges.push(link)
  edges.reverse()
  edges + @backward.edges_back_from(meeting)
}

// An edge, and the folder at its other end.
data Step { edge: Int, folder: Int }

type Visit = unreached | start | came_by(Step)

// A breadth-first search in one direction, which can pause after any edge.
type Search {
  steps: List<List<Step>>,  // the open edges at each folder
  visits: List<Visit>,
  reached: List<Int> = [],
  finished_folders: Size = 0,
  finished_steps: Size = 0,  // of the first folder that isn't finished
}

fn Search.new(folder_count: Int) -> Search {
  Search {
    steps: List.filled(folder_count, List<Step>()),
    visits: List.filled(folder_count, Visit.unreached),
  }
}

fn Search.remove_step(edit self, folder: Int, edge: Int) {
  at = @steps[folder].find_last_where(step => step.edge == edge) else panic("the edge is open")
  _ = @steps[folder].swap_remove(at)
}

fn Search.restart(edit self, start: Int) {
  for folder in @reached { @visits[folder] = :unreached }
  @reached.clear()
  @reached.push(start)
  @visits[start] = :start
  @finished_folders = 0
  @finished_steps = 0
}

fn Search.has_reached(self, folder: Int) -> Bool { @visits[folder] is not :unreached }

// Crosses one more edge and returns where it leads, or none if there are no more.
fn Search.advance(edit self) -> Int? {
  loop {
    folder = try @reached.get(@finished_folders)
    if @steps[folder].get(@finished_steps) is some(step) {
      @finished_steps += 1
      if not @has_reached(step.folder) {
        @visits[step.folder] = :came_by(Step { edge: step.edge, folder })
        @reached.push(step.folder)
      }

      return step.folder
    }

    @finished_folders += 1
    @finished_steps = 0
  }
}

fn Search.edges_back_from(self, folder: Int) -> List<Int> {
  var edges = List<Int>(), at = folder
  while @visits[at] is :came_by(step) {
    edges.push(step.edge)
    at = step.folder
  }

  edges
}
