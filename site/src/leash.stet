// Keeps false turns short, by a limit on how far down one each cell may be. A passage that winds
// about uses up steps that the cells behind it will need, so the limits hold some back for those.
import random { Rng }
import ./distances { are_forks, distance_from, has_a_nearer_neighbor, steps_round_exit }
import ./grid { Cell, Grid, Heading, Move }
import ./openings { is_opening }
import ./passages { Passages }

// A short false turn ends within this many steps.
pub const short_reach = 14

// No passage is more than 14 steps down a false turn, unless there's no shorter way to it.
pub spec fn has_short_false_turns(passages: Passages, route: [Move], exit: Cell) -> Bool {
  every move, approach in passages.moves {
    is_short_way(approach.astray, move.to, passages.entrance, route, exit)
  }
}

// A false turn could start from any cell of the route but the exit.
spec fn is_short_way(steps: Int, cell: Cell, entrance: Cell, route: [Move], exit: Cell) -> Bool {
  steps <= 14
    or (steps <= steps_round_exit(entrance, cell, exit) and every move in route {
      move.to == exit or steps <= steps_round_exit(move.to, cell, exit)
    })
}

// A cell that isn't listed has no limit, so `Leash {}` holds nothing back.
pub data Leash { limits: Map<Cell, Int> = Map() }

pub fn Leash.allows(self, cell: Cell, steps: Int) -> Bool {
  if @limits.get(cell) is some(limit) { steps <= limit } else { true }
}

pub fn Leash.may_open(self, passages: Passages, move: Move) -> Bool {
  is_opening(passages, move) and @allows(move.to, passages.astray_after(move))
}

pub fn Leash.allowed_openings(self, passages: Passages) -> List<Move> {
  claim every move in result { @may_open(passages, move) }
  claim if result.is_empty() {
    every move: Move { not @may_open(passages, move) }
  }

  openings.all(passages).filter(move => @may_open(passages, move))
}

pub spec fn Leash.is_obeyed_by(self, passages: Passages) -> Bool {
  every move, approach in passages.moves { @allows(move.to, approach.astray) }
}

// A leash that keeps the false turns from this route short, and still lets every cell be dug.
pub fn Leash.for_route(passages: Passages, route: [Move], exit: Cell, edit rng: Rng) -> Leash {
  proved require passages.is_bare(route, exit)
  claim result.allows_only_short_ways(passages.grid, passages.entrance, route, exit)
  claim result.feeds_all_fresh_ground(passages)

  forks = ([passages.entrance] + route.map(move => move.to)).filter(cell => cell != exit)
  prove forks.has(passages.entrance)
    and every move in route { move.to == exit or forks.has(move.to) }
  prove every fork in forks { passages.is_dug(fork) }
  Leash.short(passages.grid, forks, exit, edit rng)
}

spec fn Leash.allows_only_short_ways(
  self,
  grid: Grid,
  entrance: Cell,
  route: [Move],
  exit: Cell,
) -> Bool {
  every cell: Cell {
    if grid.has(cell) {
      @limits.get(cell) is some(limit)
        and limit >= 0
        and is_short_way(limit, cell, entrance, route, exit)
    }
  }
}

// Whether a cell has a neighbor with a lower limit, from which it can always be dug.
spec fn Leash.is_fed(self, grid: Grid, cell: Cell) -> Bool {
  @is_fed_by(grid, cell, cell.next(:north))
    or @is_fed_by(grid, cell, cell.next(:east))
    or @is_fed_by(grid, cell, cell.next(:south))
    or @is_fed_by(grid, cell, cell.next(:west))
}

spec fn Leash.is_fed_by(self, grid: Grid, cell: Cell, neighbor: Cell) -> Bool {
  grid.has(neighbor)
    and @limits.get(cell) is some(limit)
    and @limits.get(neighbor) is some(lower)
    and 0 <= lower < limit
}

// Every cell has a limit, which is only over 14 if the cell is that far from every fork.
spec fn Leash.is_short(self, grid: Grid, forks: [Cell], exit: Cell) -> Bool {
  every cell: Cell {
    if grid.has(cell) {
      @limits.get(cell) is some(limit) and limit >= 0 and every fork in forks {
        limit <= max(short_reach, steps_round_exit(fork, cell, exit))
      }
    }
  }
}

fn Leash.short(grid: Grid, forks: [Cell], exit: Cell, edit rng: Rng) -> Leash {
  proved require are_forks(grid, forks, exit)
  claim result.is_short(grid, forks, exit)
  claim every cell: Cell {
    if grid.has(cell) { forks.has(cell) or result.is_fed(grid, cell) }
  }

  distances = Map.of(grid.cells(), cell => (cell, distance_from(grid, forks, cell, exit)))
  var leash = Leash {
    limits: Map.of(grid.cells(), cell => (cell, max(short_reach, distances[cell]))),
  }

  prove are_distances(distances, grid, forks, exit)
  prove every cell: Cell {
    if grid.has(cell) {
      distances[cell] >= 0
        and every fork in forks { distances[cell] <= steps_round_exit(fork, cell, exit) }
    }
  }

  // From the farthest inward, each cell has a nearer neighbor save it a step. A fixed choice
  // would show in the maze as straight lanes, which no Regrow could move.
  cells = grid.cells().sorted_by(cell => -distances[cell])
  for i, cell in cells {
    invariant every it: Cell {
      if grid.has(it) {
        leash.limits.get(it) is some(limit)
          and distances[it] <= limit <= max(short_reach, distances[it])
      }
    }

    invariant every done in cells[..i] { forks.has(done) or leash.is_fed(grid, done) }

    if distances[cell] == 0 { continue }
    heading = nearer_heading(grid, forks, exit, distances, cell, edit rng)
    prove every done in cells[..i] { done != cell.next(heading) }
    leash.save_a_step(grid, cell, heading)
  }

  prove every cell: Cell {
    if grid.has(cell) { cells.has(cell) }
  }

  leash
}

// Any way that leads one step nearer to the route.
fn nearer_heading(
  grid: Grid,
  forks: [Cell],
  exit: Cell,
  distances: Map<Cell, Int>,
  cell: Cell,
  edit rng: Rng,
) -> Heading {
  proved require are_forks(grid, forks, exit) and are_distances(distances, grid, forks, exit)
  proved require grid.has(cell) and distances[cell] != 0
  claim grid.has(cell.next(result)) and distances[cell.next(result)] < distances[cell]

  proof has_a_nearer_neighbor(grid, forks, cell, exit)
  nearer = Heading.all.filter(heading => {
    neighbor = cell.next(heading)
    grid.has(neighbor) and neighbor != exit and distances[neighbor] < distances[cell]
  })

  nearer[rng.below(nearer.size)]
}

// Lowers the limit of the neighbor that way, so that there's a step left to get from there to here.
fn Leash.save_a_step(edit self, grid: Grid, cell: Cell, heading: Heading) {
  spec neighbor = cell.next(heading)
  proved require grid.has(cell) and grid.has(neighbor)
  proved require @limits.has(cell)
    and @limits.has(neighbor)
    and @limits[cell] > 0
    and @limits[neighbor] >= 0
  claim @limits.get(neighbor) == min(old @limits[neighbor], old @limits[cell] - 1)
  claim every other: Cell {
    other == neighbor or @limits.get(other) == (old @limits).get(other)
  }

  claim @is_fed(grid, cell)
  claim every other: Cell {
    if other != neighbor and (old self).is_fed(grid, other) { @is_fed(grid, other) }
  }

  spare = @limits[cell] - 1
  edit limit = @limits[cell.next(heading)]
  limit = min(limit, spare)
}

spec fn are_distances(distances: Map<Cell, Int>, grid: Grid, forks: [Cell], exit: Cell) -> Bool {
  are_forks(grid, forks, exit) and every cell: Cell {
    if grid.has(cell) {
      distances.get(cell) == distance_from(grid, forks, cell, exit)
    }
  }
}

spec fn Leash.feeds_all_fresh_ground(self, passages: Passages) -> Bool {
  every cell: Cell {
    if passages.grid.has(cell) { passages.is_dug(cell) or @is_fed(passages.grid, cell) }
  }
}

pub proof fn stays_fed(leash: Leash, passages: Passages, earlier: Passages) {
  require passages.extends(earlier)
  claim if leash.feeds_all_fresh_ground(earlier) { leash.feeds_all_fresh_ground(passages) }
}

// If a cell were fresh ground, it could be dug from its neighbor with the lower limit, or else that
// neighbor would be fresh ground too. Limits can't go on getting lower.
pub proof fn is_dug_within_the_leash(leash: Leash, passages: Passages, cell: Cell) {
  require passages.grid.has(cell) and leash.is_obeyed_by(passages)
  require every move: Move { not leash.may_open(passages, move) }
  require leash.feeds_all_fresh_ground(passages)
  claim passages.is_dug(cell)
  decreases max(leash.limits.get(cell) else 0, 0)

  prove every heading: Heading {
    if leash.is_fed_by(passages.grid, cell, cell.next(heading)) { passages.is_dug(cell) }
  } by {
    if leash.is_fed_by(passages.grid, cell, cell.next(heading)) {
      is_dug_within_the_leash(leash, passages, cell.next(heading))
      prove not leash.may_open(passages, cell.move(heading).reversed())
    }
  }
}
