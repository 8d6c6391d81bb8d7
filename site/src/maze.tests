import ./grid { Heading }
import ./lines { line_from }

fn grown(line: Line, settings: Growth) -> Maze {
  Maze.around(:classic, line, settings) else panic("refused")
}

fn looped() -> Line { line_from(2, 9, "eeeeeeeeeennnnnwwwwwsssssssssseeeeeeeeee") }

fn bridge_moves(maze: Maze) -> List<Move> {
  maze.passages.moves.keys().filter(move => maze.passages.is_bridge(move.to))
}

// Whether a line is fit to be a route, judged from its cells alone.
fn is_fit(grid: Grid, line: Line) -> Bool {
  cells = [line.start] + line.moves().map(move => move.to)
  steps = line.headings
  for later, cell in cells {
    if not grid.has(cell) { return false }
    for earlier in 0..later {
      if cells[earlier] != cell { continue }
      if earlier == 0 or later == steps.size { return false }
      if steps[earlier - 1] != steps[earlier] or steps[later - 1] != steps[later] { return false }
      if steps[earlier].is_horizontal() == steps[later].is_horizontal() { return false }
    }
  }

  steps.size > 0
}

test "a maze grows round every line that's fit to be a route, and no other" (
  strides: List<(Heading, Bool)>,
) {
  line = Line {
    start: Cell { column: 5, row: 5 },
    headings: strides.flat_map(
      ((heading, is_long)) => List.filled(if is_long { 2 } else { 1 }, heading)
    ),
  }

  expect (Maze.around(:gentle, line, Growth {}) is not none) == is_fit(:gentle, line)
}

test "a line may cross itself, even twice in a row" {
  headings = each("eenwss", "eeenwwnesss")
  expect Maze.around(:gentle, line_from(5, 5, headings), Growth {}) is not none
}

test "a line can't be empty, leave the grid, double back, close up, or turn or end on a bridge" {
  headings = each("", "nnnnnn", "eew", "eswn", "eenwse", "eenws")
  expect Maze.around(:gentle, line_from(5, 5, headings), Growth {}) is none
}

test "no corridor stops on a bridge, or leads on from the exit" {
  maze = grown(looped(), Growth { seed: u32(each(0..12)) })
  expect bridge_moves(maze).size > 2
  for move in bridge_moves(maze) { expect maze.passages.has(move.to.move(move.heading)) }
  for heading in Heading.all { expect not maze.passages.has(maze.exit.move(heading)) }
}

test "without decoys, the only bridge is where the line crosses itself" {
  maze = grown(looped(), Growth { has_decoy_bridges: false })
  expect bridge_moves(maze).map(move => (move.to.column, move.to.row)) == [(7, 9), (7, 9)]
}

test "the seed decides the side passages" {
  expect grown(looped(), Growth { seed: 7 }) == grown(looped(), Growth { seed: 7 })
  expect grown(looped(), Growth { seed: 7 }) != grown(looped(), Growth { seed: 8 })
}

// The percentage of the side passages' steps that carry straight on.
fn straightness(maze: Maze) -> Int {
  sides = maze.passages.moves.keys()[maze.route.size..].list()
  100 * sides.count(move => maze.passages.moves[move].before?.heading == move.heading) / sides.size
}

test "side passages run straight round a boxy line, and wind round a wiggly one" {
  settings = Growth { seed: u32(each(0..12)) }
  boxy = line_from(3, 3, "e".repeat(16) + "s".repeat(11) + "w".repeat(16))
  wiggly = line_from(2, 2, "es".repeat(12) + "en".repeat(8))
  expect straightness(grown(boxy, settings)) > 55
  expect straightness(grown(wiggly, settings)) < 30
}

// They wind a little less than long ones, since a far cell leaves no steps to spare.
test "short false turns also run straight round a boxy line, and wind round a wiggly one" {
  settings = Growth { seed: u32(each(0..12)), has_short_false_turns: true }
  boxy = line_from(3, 3, "e".repeat(16) + "s".repeat(11) + "w".repeat(16))
  wiggly = line_from(2, 2, "es".repeat(12) + "en".repeat(8))
  expect straightness(grown(boxy, settings)) > 55
  expect straightness(grown(wiggly, settings)) < 45
}

test "short false turns have decoy bridges, unless those are off" {
  settings = Growth { seed: u32(each(0..12)), has_short_false_turns: true }
  expect bridge_moves(grown(looped(), settings)).size > 2
  expect bridge_moves(grown(looped(), Growth { ..settings, has_decoy_bridges: false })).size == 2
}
