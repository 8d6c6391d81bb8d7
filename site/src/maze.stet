// A finished maze. The page can't hold one that breaks the rules that are claimed here.
import ./distances { steps_round_exit }
import ./grid { Cell, Grid, Heading, Line, Move }
import ./growth { Growth }
import ./leash
import ./passages { Passages }
import ./routes { is_route }
import ./walks

pub type Maze {
  pub readonly passages: Passages,
  pub readonly route: List<Move>,
  pub readonly exit: Cell,
}
  claim is_laid(@passages, @route)
  claim @passages.has_whole_bridges()
  claim every move, approach in @passages.moves { (approach.astray == 0) == @route.has(move) }
  claim @route.size > 0 and @route[@route.size - 1].to == @exit and not @passages.is_bridge(@exit)
  claim every cell: Cell {
    if @passages.grid.has(cell) { @passages.is_dug(cell) }
  }

// Each of the route's moves is a passage that carries on from the one before.
spec fn is_laid(passages: Passages, route: [Move]) -> Bool {
  every i in 0..route.size {
    passages.moves.get(route[i]) is some(approach)
      and approach.astray == 0
      and approach.before == (if i == 0 { none } else { some(route[i - 1]) })
  }
}

// Returns none if the line is empty, leaves the grid, or meets itself other than by crossing
// straight over.
pub fn Maze.around(grid: Grid, line: Line, settings: Growth) -> Maze? {
  claim never panics
  claim terminates
  claim if is_route(grid, line.start, line.moves()) { result is not none }
  claim if result is some(maze) {
    maze.passages.grid == grid
      and maze.passages.entrance == line.start
      and maze.route == line.moves()
  }

  claim if settings.has_short_false_turns and result is some(maze) {
    leash.has_short_false_turns(maze.passages, maze.route, maze.exit)
  }

  route = line.moves()
  exit = (try route.last()).to
  var passages = try lay(grid, line.start, route)
  if passages.is_bridge(exit) { return none }
  proof has_whole_bridges_once_laid(passages, route)
  growth.fill(edit passages, route, exit, settings)
  Maze { passages, route, exit }
}

fn lay(grid: Grid, entrance: Cell, route: [Move]) -> Passages? {
  claim if is_route(grid, entrance, route) {
    result is some(laid) and not laid.is_bridge(route[route.size - 1].to)
  }

  claim if result is some(laid) {
    laid.grid == grid
      and laid.entrance == entrance
      and is_laid(laid, route)
      and has_only(laid, route)
  }

  if not grid.has(entrance) { return none }
  var passages = Passages(grid, entrance)
  for i, move in route {
    invariant passages.grid == grid
      and passages.entrance == entrance
      and is_laid(passages, route[..i])
    invariant has_only(passages, route[..i])

    proof carries_on_from_the_last_move(passages, route, i)
    proof has_room_for_the_next_move(passages, route, i)
    if passages.leading_to(move) != route[..i].last() or not passages.dig(move, is_route: true) {
      return none
    }
  }

  proof ends_off_a_bridge(passages, route)
  passages
}

spec fn has_only(passages: Passages, route: [Move]) -> Bool {
  every move, _ in passages.moves { route.has(move) }
}

proof fn carries_on_from_the_last_move(passages: Passages, route: [Move], i: Int) {
  require 0 <= i < route.size and is_laid(passages, route[..i]) and has_only(passages, route[..i])
  claim if is_route(passages.grid, passages.entrance, route) {
    passages.leading_to(route[i]) == route[..i].last()
      and (i > 0 or route[i].from() == passages.entrance)
  }

  if not is_route(passages.grid, passages.entrance, route) or i == 0 { return }
  routes.goes_straight_where_it_meets(passages.grid, passages.entrance, route, i - 1)
  if route[i].heading == route[i - 1].heading { return }
  prove every heading: Heading {
    passages.enters(route[i - 1].to, heading) == (heading == route[i - 1].heading)
  }
}

proof fn has_room_for_the_next_move(passages: Passages, route: [Move], i: Int) {
  require 0 <= i < route.size and has_only(passages, route[..i])
  claim if is_route(passages.grid, passages.entrance, route) {
    passages.grid.has(route[i].to) and passages.can_cross(route[i])
  }

  if not is_route(passages.grid, passages.entrance, route) { return }
  routes.comes_back_at_right_angles(passages.grid, passages.entrance, route, i)
}

proof fn ends_off_a_bridge(passages: Passages, route: [Move]) {
  require has_only(passages, route)
  claim if is_route(passages.grid, passages.entrance, route) {
    not passages.is_bridge(route[route.size - 1].to)
  }

  if not is_route(passages.grid, passages.entrance, route) { return }
  routes.goes_straight_where_it_meets(passages.grid, passages.entrance, route, route.size - 1)
}

proof fn has_whole_bridges_once_laid(passages: Passages, route: [Move]) {
  require is_laid(passages, route) and has_only(passages, route)
  require route.size > 0 and not passages.is_bridge(route[route.size - 1].to)
  claim passages.has_whole_bridges()
}

pub fn Maze.has_bridges(self) -> Bool {
  @passages.moves.any((move, _) => @passages.is_bridge(move.to))
}

// How many times the route crosses itself.
pub fn Maze.crossings(self) -> Int { @route.size - Set.of(@route.map(move => move.to)).size }

// The most steps that a walk can take off the route. It's 0 if there are no false turns.
pub fn Maze.longest_false_turn(self) -> Int {
  claim every _, approach in @passages.moves { approach.astray <= result }
  claim any _, approach in @passages.moves { approach.astray == result }

  @passages.moves.values().map(approach => approach.astray).max() else panic("a maze has a route")
}

// The claims about false turns are in terms of `astray`, so this says that it's what it seems.
pub proof fn astray_counts_the_steps_off_the_route(maze: Maze, walk: [Move]) {
  require walks.is_walk(maze.passages, walk) and walk.size > 0
  claim maze.passages.moves.get(walk[walk.size - 1])?.astray
    == walk.count(it => not maze.route.has(it))

  walks.only_way_to(maze.passages, walk)
  if walk.size > 1 {
    walks.only_way_to(maze.passages, walk[..walk.size - 1])
    astray_counts_the_steps_off_the_route(maze, walk[..walk.size - 1])
  }
}

// They're also in terms of `steps_round_exit`. No maze whose exit is a dead end can do better than
// that, so a short false turn is only ever longer than 14 steps if it has to be.
pub proof fn no_false_turn_gets_there_sooner(maze: Maze, move: Move, steps: Int) {
  require every passage, _ in maze.passages.moves { passage.from() != maze.exit }
  require maze.passages.has(move) and move.to != maze.exit
  require steps <= steps_round_exit(maze.passages.entrance, move.to, maze.exit)
  require every fork in maze.route {
    fork.to == maze.exit or steps <= steps_round_exit(fork.to, move.to, maze.exit)
  }

  claim steps <= maze.passages.moves[move].astray
  decreases maze.passages.moves[move].distance

  if not maze.route.has(move) and maze.passages.moves[move].before is some(before) {
    no_false_turn_gets_there_sooner(maze, before, steps - 1)
  }
}

// The route leads from the entrance to the exit, and no other walk does.
pub proof fn route_is_the_only_way_through(maze: Maze, walk: [Move]) {
  claim walks.is_walk_to(maze.passages, walk, maze.exit) == (walk == maze.route)

  prove walks.is_walk_to(maze.passages, maze.route, maze.exit)

  if walks.is_walk_to(maze.passages, walk, maze.exit) {
    walks.only_one_walk(maze.passages, walk, maze.route, maze.exit)
  }
}

pub proof fn every_cell_can_be_reached(maze: Maze, cell: Cell) {
  require maze.passages.grid.has(cell) and cell != maze.passages.entrance
  claim maze.passages.way_into(cell) is some(last)
    and walks.is_walk_to(maze.passages, walks.way_to(maze.passages, last), cell)

  if maze.passages.way_into(cell) is some(last) { walks.can_walk_to(maze.passages, last) }
}
