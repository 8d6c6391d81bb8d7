import ./growth { Growth }
import ./lines { line_from }
import ./maze { Maze }
import ./stroke { Point }

// The middle of the cell that's this many steps along a straight route.
fn step(count: Int) -> Point { Point { x: 100 + 40 * count, y: 100 } }

// The steps that show after some gestures, and those that were saved on the way.
fn outcome(gestures: [Gesture]) -> (Int, List<Int>) {
  maze = Maze.around(:classic, line_from(2, 2, "e".repeat(12)), Growth {}) else panic("refused")
  var solving = Solving(Attempt(maze)), saved = List<Int>()
  for gesture in gestures {
    if solving.follow(gesture) { saved.push(solving.attempt.pencil.trail.size) }
  }

  (solving.attempt.pencil.trail.size, saved)
}

test "a drag shows at once, and is saved when it ends, but only if it took a step" {
  end = each(Gesture.lift, Gesture.cancel)
  expect outcome([:begin(step(1)), :drag(step(3))]) == (3, [])
  expect outcome([:begin(step(1)), :drag(step(3)), end]) == (3, [3])
  expect outcome([:begin(step(0)), end]) == (0, [])
}

test "a pinch takes back only the steps since a second finger joined" {
  pinch = each(Gesture.pinch, Gesture.finger_taken)
  expect outcome([:begin(step(3)), pinch, :lift]) == (0, [])
  expect outcome([:begin(step(3)), :joined, :drag(step(5)), pinch, :lift]) == (3, [3])
}

test "a palm takes back all of its own drag, even what was saved, and none of the one before" {
  earlier: List<Gesture> = [:begin(step(2)), :joined, :lift, :begin(step(3))]
  expect outcome(earlier + [Gesture.palm]) == (2, [2])
  expect outcome(earlier + [Gesture.joined, :drag(step(5)), :palm]) == (2, [2, 3, 2])
}
