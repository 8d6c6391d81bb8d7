// Which lines are fit to be a maze's route. fit.stet proves that it makes no others, and maze.stet
// that each of them gets a maze. Nothing here runs on the page.
import ./grid { Cell, Grid, Move }

// A route stays on the grid, and meets itself only by crossing straight over.
pub spec fn is_route(grid: Grid, start: Cell, moves: [Move]) -> Bool {
  moves.size > 0
    and grid.has(start)
    and every i in 0..moves.size {
      moves[i] == (if i == 0 { start } else { moves[i - 1].to }).move(moves[i].heading)
        and grid.has(moves[i].to)
        and moves[i].to != start
    }
    and every later in 0..moves.size {
      every earlier in 0..later {
        if moves[earlier].to == moves[later].to { is_crossing(moves, earlier, later) }
      }
    }
}

spec fn is_crossing(moves: [Move], earlier: Int, later: Int) -> Bool {
  0 <= earlier < later < moves.size - 1
    and moves[earlier + 1].heading == moves[earlier].heading
    and moves[later + 1].heading == moves[later].heading
    and moves[earlier].heading.is_horizontal() != moves[later].heading.is_horizontal()
}

// A route goes straight through any cell that it has another way into.
pub proof fn goes_straight_where_it_meets(grid: Grid, start: Cell, moves: [Move], i: Int) {
  require is_route(grid, start, moves) and 0 <= i < moves.size
  claim every k in 0..moves.size {
    if k != i and moves[k].to == moves[i].to { moves.get(i + 1)?.heading == moves[i].heading }
  }
}

// If a route has been through a cell before, it went in and out at right angles to this move.
pub proof fn comes_back_at_right_angles(grid: Grid, start: Cell, moves: [Move], i: Int) {
  require is_route(grid, start, moves) and 0 <= i < moves.size
  claim every k in 0..i {
    if moves[k].to == moves[i].to or moves[k].from() == moves[i].to {
      moves[k].heading.is_horizontal() != moves[i].heading.is_horizontal()
    }
  }
}
