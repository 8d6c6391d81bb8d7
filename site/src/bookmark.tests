import ./grid { Grid }
import ./growth { Growth }
import ./lines { line_from }

fn maze_of(seed: u32, grid: Grid = :gentle) -> Maze {
  Maze.around(grid, line_from(2, 2, "eeeessswwnnnnn"), Growth { seed }) else panic("no maze")
}

fn wandered(maze: Maze, keys: [Heading]) -> Attempt {
  var attempt = Attempt(maze)
  for heading in [Heading.east, :east] + keys { attempt.steer(heading) }

  attempt
}

test "a trail comes back on its own maze, and on no other" (keys: List<Heading>, seed: u8) {
  attempt = wandered(maze_of(seed), keys)
  saved = json.decode<Bookmark>(json.encode(Bookmark.of(attempt)))
  expect saved.resumed(maze_of(seed)).pencil == attempt.pencil
  for other in [maze_of(u32(seed) + 1), maze_of(seed, :classic)] {
    expect saved.resumed(other).pencil.trail.is_empty()
  }
}

test "a trail whose steps have been changed is empty, even if they're still a walk" (
  keys: List<Heading>,
  other_keys: List<Heading>,
) {
  maze = maze_of(1)
  (real, other) = (Bookmark.of(wandered(maze, keys)), Bookmark.of(wandered(maze, other_keys)))
  changed = Bookmark { ..real, steps: other.steps }
  expect changed == real or changed.resumed(maze).pencil.trail.is_empty()
}
