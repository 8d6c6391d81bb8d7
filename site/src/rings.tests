import ./fit { fit }
import ./grid { Grid }
import ./growth { Growth }
import ./hands { Hand }
import ./reading { Place, crossings_in, false_turns_among, pieces_in, ways_from }

test "any maze is drawn with its one route, its bridges, and the false turns that the echo counts" (
  hand: Hand,
  grid: Grid,
  growth: Growth,
) {
  set_time_limit(120s)
  :fitted(line) = fit(hand.stroke(), grid) else return
  maze = Maze.around(grid, line, growth) else panic("refused")
  drawn = rings(maze)
  floor = drawn.flat_map(ring => pieces_in(ring.corridors))
  decks = drawn.flat_map(ring => pieces_in(ring.decks))
  expect decks.map(deck => deck.cell).sorted() == crossings_in(floor)

  route = [middle_of(line.start, grid)] + maze.route.map(move => middle_of(move.to, grid))
  ways = ways_from(floor, route[0])
  expect Set.of(ways.flat_map(way => way)).size == grid.columns * grid.rows
  expect ways.filter(way => way.has(middle_of(maze.exit, grid))) == [route]

  counted = false_turns(maze).map(turn => (turn.fork, middle_of(turn.first.to, grid), turn.reach))
  seen = false_turns_among(ways, route).map(turn => (turn.fork, turn.beyond[0][0], turn.reach()))
  expect counted.sorted() == seen.sorted()
}

fn middle_of(cell: Cell, grid: Grid) -> Place {
  ((2 * cell.column + 1) * grid.pitch / 2, (2 * cell.row + 1) * grid.pitch / 2)
}
