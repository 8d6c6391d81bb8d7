// How far each cell is from the route, for a false turn that has no walls in its way.
import ./grid { Cell, Grid, Heading }

// Forks are the cells that a false turn may start from, which are all of the route's but its exit.
pub spec fn are_forks(grid: Grid, forks: [Cell], exit: Cell) -> Bool {
  grid.has(exit) and forks.size > 0 and every fork in forks { grid.has(fork) and fork != exit }
}

// The fewest steps in which a false turn could get to this cell.
pub fn distance_from(grid: Grid, forks: [Cell], cell: Cell, exit: Cell) -> Int {
  proved require are_forks(grid, forks, exit) and grid.has(cell)
  claim every fork in forks { result <= steps_round_exit(fork, cell, exit) }
  claim result >= 0 and (result == 0) == forks.has(cell)
  claim any fork in forks { result == steps_round_exit(fork, cell, exit) }

  forks.map(fork => steps_round_exit(fork, cell, exit)).min() else panic("a route has an entrance")
}

// No passage leads on from the exit, so if that's in the way, it takes two more steps to go round.
pub fn steps_round_exit(one: Cell, other: Cell, exit: Cell) -> Int {
  is_in_the_way = (one.row == exit.row == other.row
      and is_between(one.column, exit.column, other.column))
    or (one.column == exit.column == other.column and is_between(one.row, exit.row, other.row))
  detour = if is_in_the_way { 2 } else { 0 }
  one.steps_to(other) + detour
}

fn is_between(one: Int, middle: Int, other: Int) -> Bool {
  one < middle < other or other < middle < one
}

pub proof fn has_a_nearer_neighbor(grid: Grid, forks: [Cell], cell: Cell, exit: Cell) {
  require are_forks(grid, forks, exit) and grid.has(cell)
  claim forks.has(cell) or any heading: Heading {
    grid.has(cell.next(heading))
      and cell.next(heading) != exit
      and distance_from(grid, forks, cell.next(heading), exit)
        < distance_from(grid, forks, cell, exit)
  }
}
