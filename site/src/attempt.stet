// Someone's attempt at a maze, and what each gesture does to it. The pencil is kept with its maze,
// so that its trail is never drawn on another.
import ./grid { Cell, Heading, Line }
import ./maze { Maze, route_is_the_only_way_through }
import ./pencil { Pencil }
import ./walks { is_walk }

// The maze is frozen, so that copying an attempt doesn't copy it.
pub type Attempt { pub readonly maze: Frozen<Maze>, pub readonly pencil: Pencil }
  claim is_walk(@maze.passages, @pencil.trail)

pub fn Attempt.new(take maze: Maze) -> Attempt {
  Attempt { maze: Frozen.of(maze), pencil: Pencil() }
}

// An attempt that has taken just these steps from the dot, or none at all if they aren't a walk.
pub fn Attempt.along(maze: Maze, headings: [Heading]) -> Attempt {
  spec moves = Line { start: maze.passages.entrance, headings }.moves()
  claim identical(result.maze.value, maze)
  claim if is_walk(maze.passages, moves) {
    result.pencil.trail == moves
  } else {
    result.pencil.trail.is_empty()
  }

  var pencil = Pencil()
  for i, heading in headings {
    invariant pencil.trail == moves[..i] and is_walk(maze.passages, pencil.trail)

    if not pencil.step(maze.passages, heading) or pencil.trail.size <= i { return Attempt(maze) }
  }

  Attempt { maze: Frozen.of(maze), pencil }
}

pub fn Attempt.rub_out(edit self) { @pencil = Pencil() }

pub fn Attempt.tip(self) -> Cell { @pencil.tip(@maze.passages) }

pub fn Attempt.is_solved(self) -> Bool {
  // Nobody is told that they've found the picture unless they've drawn it, and nothing else.
  claim result == (@pencil.trail == @maze.route)

  proof route_is_the_only_way_through(@maze, @pencil.trail)
  @tip() == @maze.exit
}

pub fn Attempt.steer(edit self, heading: Heading) {
  spec wanted = pencil.stepped(old @maze.passages, old @pencil.trail, heading)
  claim identical(@maze, old @maze)
  claim if is_walk(@maze.passages, wanted) {
    @pencil.trail == wanted
  } else {
    @pencil == old @pencil
  }

  _ = @pencil.step(@maze.passages, heading)
}

// The page mustn't solve the maze for anyone. So pointing at a cell earns only a few steps, or else
// no more than the straight line to it.
spec fn steps_earned(tip: Cell, cell: Cell) -> Int {
  (across, down) = ((cell.column - tip.column).abs(), (cell.row - tip.row).abs())
  if across == 0 or down == 0 { across + down } else { 4 }
}

pub fn Attempt.drag_to(edit self, cell: Cell) {
  claim identical(@maze, old @maze)
  claim @pencil.trail.size <= old @pencil.trail.size + steps_earned(old @tip(), cell)
  claim if old @pencil.can_slide_to(@maze.passages, cell) {
    @tip() == cell
  } else {
    @pencil == old @pencil
  }

  _ = @pencil.slide_to(@maze.passages, cell)
}

// A press does what a drag would, and can also go back to anywhere on the trail.
pub fn Attempt.press(edit self, cell: Cell) {
  spec earlier = old @pencil.trail
  spec is_on_trail = old @pencil.has_passed(@maze.passages, cell)
  claim identical(@maze, old @maze)
  claim @pencil.trail.size <= earlier.size + steps_earned(old @tip(), cell)
  claim if is_on_trail or old @pencil.can_slide_to(@maze.passages, cell) {
    @tip() == cell
  } else {
    @pencil == old @pencil
  }

  // Going back only rubs out. A press on a bridge may instead go on, to its other level.
  claim if is_on_trail and not @maze.passages.is_bridge(cell) {
    @pencil.trail.size <= earlier.size and @pencil.trail == earlier[..@pencil.trail.size]
  }

  if not @pencil.slide_to(@maze.passages, cell) { @pencil.back_to(@maze.passages, cell) }

  proof walks.never_returns_to_the_entrance(@maze.passages, @pencil.trail)
  prove every i in 0..earlier.size {
    if earlier[i].to == cell
        and cell != @maze.passages.entrance
        and not @maze.passages.is_bridge(cell) {
      @pencil.trail == earlier[..i + 1]
    }
  } by {
    walks.only_one_walk(@maze.passages, @pencil.trail, earlier[..i + 1], cell)
  }
}
