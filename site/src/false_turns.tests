import ./fit { fit }
import ./growth { Growth }
import ./grid { Grid, Heading, Line }
import ./lettering
import ./lines { flooded, line_from }
import ./room
import ./stencils { Shape }
import ./words

fn line_of(shape: Shape, grid: Grid) -> Line {
  :fitted(line) = fit(shape.stroke(), grid) else panic("it didn't fit")
  line
}

// The false turns that are long enough to fool someone, in twenty mazes.
fn tempting_turns(shape: Shape) -> Int {
  line = line_of(shape, :classic)
  List
    .filled_by(20, seed => {
      maze = Maze.around(:classic, line, Growth { seed: u32(seed) }) else panic("refused")
      false_turns(maze).count(turn => turn.reach >= 5)
    })
    .sum()
}

test "a typical maze has at least twelve false turns that are more than a stub" {
  expect tempting_turns(Shape.all[each(0..6)]) >= 20 * 12
}

// Expects a maze with short false turns to keep README.md's rule, and returns their lengths.
fn short_reaches(grid: Grid, line: Line, seed: u32, has_decoy_bridges: Bool) -> List<Int> {
  settings = Growth { seed, has_decoy_bridges, has_short_false_turns: true }
  maze = Maze.around(grid, line, settings) else panic("refused")
  expect maze.route == line.moves()
  for heading in Heading.all { expect not maze.passages.has(maze.exit.move(heading)) }

  (distances, turns) = (flooded(grid, line), false_turns(maze))
  for turn in turns {
    for move in turn.moves {
      approach = maze.passages.moves[move]
      expect approach.distance - turn.fork == approach.astray
      expect approach.astray <= max(14, distances[move.to])
    }
  }

  reaches = turns.map(turn => turn.reach)
  expect maze.longest_false_turn() == (reaches.max() else 0)
  reaches
}

// A line of up to 40 strides, which leaves out any step that would spoil it as a route.
fn line_along(grid: Grid, column: u8, row: u8, strides: [(Heading, u8)]) -> Line {
  var line = line_from(column % (grid.columns - 1), row % grid.rows, "e")
  var at = line.start.next(:east), seen = Set.of([line.start, at])
  for (heading, length) in strides[..min(strides.size, 40)] {
    for _ in 0..=length % 12 {
      if not grid.has(at.next(heading)) or seen.has(at.next(heading)) { break }
      at = at.next(heading)
      seen.add(at)
      line.headings.push(heading)
    }
  }

  line
}

test "short false turns keep to the rule round any line, however small or lopsided" (
  grid: Grid,
  start: (u8, u8),
  strides: List<(Heading, u8)>,
  seed: u32,
  has_decoy_bridges: Bool,
) {
  set_time_limit(120s)
  _ = short_reaches(grid, line_along(grid, start.0, start.1, strides), seed, has_decoy_bridges)
}

test "round each shape on each grid, short false turns keep to the rule, and most aren't stubs" {
  set_time_limit(120s)
  (shape, grid, has_decoy_bridges) =
    (Shape.all[each(0..6)], Grid.all[each(0..4)], each(true, false))
  line = line_of(shape, grid)
  reaches = List
    .filled_by(5, seed => short_reaches(grid, line, u32(seed), has_decoy_bridges))
    .flat_map(it => it)
  expect 2 * reaches.count(it => it >= 5) > reaches.size
  if grid is :gentle | :classic { expect reaches.all(it => it <= 14) }
}

test "short false turns keep to the rule round words" {
  set_time_limit(120s)
  (text, grid) = (each("1", "40", "LEO", "EMMA", "MIA 7", "FELIX HANNAH"), Grid.all[each(0..4)])
  :words(written) = words.read(text) else panic("those aren't words")
  held = room.grid_for(written, grid) else panic("they don't fit")
  _ = short_reaches(held, lettering.line(written, held), 1, each(true, false))
}

test "the longest false turn is over 14 only if a cell is farther than that, and then by no more" {
  // Along the top row, the line has to end by turning down, and its star is then in the way.
  (row, longest) = each((3, 14), (2, 15), (0, 17 + 1))
  across = line_from(0, row, "e".repeat(23) + (if row == 0 { "s" } else { "n" }))
  expect short_reaches(:classic, across, 1, true).max() == longest
}

test "a stub in a corner still has every cell reached, by the shortest ways" {
  expect short_reaches(:fiendish, line_from(0, 0, "eee"), 1, true).max() == 37 + 29
}
