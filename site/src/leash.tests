import ./grid { Line }
import ./lines { flooded, line_from }

fn forks_and_exit(line: Line) -> (List<Cell>, Cell) {
  moves = line.moves()
  (moves.map(move => move.from()), moves[moves.size - 1].to)
}

// A stub in a corner, a line that points across the sheet, a loop that ends just past its bridge,
// and a curl that ends at the sheet's edge.
fn some_line() -> Line {
  each(
    line_from(0, 0, "eee"),
    line_from(0, 6, "eeee"),
    line_from(5, 5, "eenwss"),
    line_from(3, 3, "eesssswwwwnnnnnnn"),
  )
}

test "a cell's distance is what a flood finds that goes round the exit" {
  (grid, line) = (Grid.all[each(0..4)], some_line())
  (forks, exit) = forks_and_exit(line)
  for cell, steps in flooded(grid, line) { expect distance_from(grid, forks, cell, exit) == steps }
}

test "a limit is 14 at most, unless its cell is farther, and a neighbor always has a step to spare" {
  (grid, line) = (Grid.all[each(0..4)], some_line())
  (forks, exit) = forks_and_exit(line)
  var rng = random.new(each(0..3))
  limits = Leash.short(grid, forks, exit, edit rng).limits
  expect limits.size == grid.columns * grid.rows
  for cell, steps in flooded(grid, line) {
    expect steps <= limits[cell] <= max(14, steps)
    neighbors = Heading.all.map(it => cell.next(it)).filter(it => grid.has(it) and it != exit)
    expect steps == 0 or neighbors.any(it => limits[it] < limits[cell])
  }
}
