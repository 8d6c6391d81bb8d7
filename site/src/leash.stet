// Keeps false turns short, by a limit on how far down one each cell may be. A passage that winds
// about uses up steps that the cells behind it will need, so the limits hold some back for those.
import random { Rng }
import ./grid { Cell, Grid, Heading }

// A short false turn ends within this many steps.
pub const short_reach = 14

// A cell that isn't listed has no limit, so `Leash {}` holds nothing back.
pub data Leash { limits: Map<Cell, Int> = Map() }

pub fn Leash.allows(self, cell: Cell, steps: Int) -> Bool {
  if @limits.get(cell) is some(limit) { steps <= limit } else { true }
}

// `forks` are the cells that a false turn may start from, which are all of the route's but its
// exit.
pub fn Leash.short(grid: Grid, forks: [Cell], exit: Cell, edit rng: Rng) -> Leash {
  distances = Map.of(grid.cells(), cell => (cell, distance_from(forks, cell, exit)))
  var limits = Map.of(grid.cells(), cell => (cell, max(short_reach, distances[cell])))

  // From the farthest inward, each cell has a nearer neighbor save it a step. A fixed choice
  // would show in the maze as straight lanes, which no Regrow could move.
  for cell in grid.cells().sorted_by(cell => -distances[cell]) {
    nearer = Heading.all
      .map(heading => cell.next(heading))
      .filter(it => grid.has(it) and it != exit and distances[it] < distances[cell])
    if rng.choice(nearer) is some(neighbor) {
      limits[neighbor] = min(limits[neighbor], limits[cell] - 1)
    }
  }

  Leash { limits }
}

// The fewest steps in which a false turn could get to this cell.
pub fn distance_from(forks: [Cell], cell: Cell, exit: Cell) -> Int {
  forks.map(fork => steps_between(fork, cell, exit)).min() else panic("a route has an entrance")
}

// No passage leads on from the exit, so if that's in the way, it takes two more steps to go round.
fn steps_between(one: Cell, other: Cell, exit: Cell) -> Int {
  is_in_the_way = (one.row == exit.row == other.row
      and is_between(one.column, exit.column, other.column))
    or (one.column == exit.column == other.column and is_between(one.row, exit.row, other.row))
  (one.column - other.column).abs()
    + (one.row - other.row).abs()
    + (if is_in_the_way { 2 } else { 0 })
}

fn is_between(one: Int, middle: Int, other: Int) -> Bool {
  one < middle < other or other < middle < one
}
