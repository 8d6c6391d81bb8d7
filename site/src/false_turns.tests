import ./fit { fit }
import ./growth { Growth }
import ./stencils { Shape }

// The false turns that are long enough to fool someone, in twenty mazes.
fn tempting_turns(shape: Shape) -> Int {
  :fitted(line) = fit(shape.stroke(), :classic) else panic("it didn't fit")
  List
    .filled_by(20, seed => {
      maze = Maze.around(:classic, line, Growth { seed: u32(seed) }) else panic("refused")
      false_turns(maze).count(turn => turn.reach >= 5)
    })
    .sum()
}

test "a typical maze has at least twelve false turns that are more than a stub" {
  expect tempting_turns(Shape.all[each(0..6)]) >= 20 * 12
}
