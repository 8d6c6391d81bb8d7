// Solving a maze on the screen, by dragging or with the arrow keys.
import icons { Icon }
import ./attempt { Attempt }
import ./board { DragBoard }
import ./gestures { Gesture }
import ./grid { Heading }
import ./maze { Maze }
import ./paths { Highlight, Thread }
import ./picture { Picture }
import ./trails { Solver }

// `children` go at the bottom of the panel.
pub view SolveStep(maze: Maze, solver: Solver, children: view()) {
  var kept = trails.resume(solver, maze)

  // What a gesture has done so far. It isn't kept yet, since it may turn out to be a pinch.
  var pending: Attempt? = none

  // What was kept before this gesture, if part of it has been kept since. It may yet be a palm's.
  var before_gesture: Attempt? = none

  live latest = @pending else @kept
  live attempt = if @latest.maze.value == maze { @latest } else { Attempt(maze) }
  live pencil = @attempt.pencil
  live is_solved = @attempt.is_solved()

  task resume {
    restart on maze

    if @kept.maze.value != maze { (@kept, @pending) = (trails.resume(solver, maze), none) }
  }

  fn use_pencil(act: fn(edit Attempt)) {
    if @is_solved { return }
    var moved = copy @attempt
    act(edit moved)
    if moved.pencil != @pencil { @pending = moved }
  }

  fn keep() {
    moved = @pending.take() else return
    trails.save(solver, moved)
    @kept = moved
  }

  fn follow(gesture: Gesture) {
    match gesture {
      :begin(point) => {
        @before_gesture = none
        use_pencil(it => it.press(point.cell(maze.passages.grid)))
      }
      :drag(point) => use_pencil(it => it.drag_to(point.cell(maze.passages.grid)))
      :joined => {
        if @pending is not none { @before_gesture = @kept }
        keep()
      }
      :pinch | :finger_taken => @pending = none
      :lift | :cancel => keep()
      :palm => {
        @pending = @before_gesture
        keep()
      }
    }
  }

  fn steer(event: KeyEvent) {
    heading = arrow(event.key) else return
    event.prevent_default()
    use_pencil(it => it.steer(heading))
    keep()
  }

  fn start_again() {
    @pending = Attempt(maze)
    keep()
    Window.focus("solving")
  }

  <DragBoard
    id="solving"
    class="solving"
    class.solved={@is_solved}
    tabindex="0"
    role="application"
    aria-label="The maze. Use the arrow keys to move."
    on.gesture={follow(value)}
    on.keydown={steer(event)}
  >
    trail = Highlight {
      kind: if @is_solved { "route" } else { "pencil" },
      thread: Thread.along(maze.passages, @pencil.trail),
    }
    <Picture maze={maze} highlights={[trail]}/>
    if not @is_solved {
      <circle class="tip" r="0.2" transform={picture.in_cell(@attempt.tip(), maze.passages.grid)}/>
    }
  </DragBoard>
  <aside class="panel">
    <hgroup>
      <h2>"Find the picture"</h2>
      <p>
        "Drag from the dot to the star, or click the maze and use the arrow keys. At a bridge, go straight over or straight under."
      </p>
    </hgroup>
    <Progress steps={@pencil.trail.size} is_solved={@is_solved}/>
    <button disabled={@pencil.trail.is_empty()} on.click={start_again()}>
      <Icon name={icons.rotate_ccw}/>"Start again"
    </button>
    children()
  </aside>
}

view Progress(steps: Int, is_solved: Bool) {
  <p class="note" class.searching={not is_solved} role="status">
    if is_solved {
      <strong>"You found it!"</strong>
      " The way that you came is the secret picture, all {steps} steps of it."
    } else {
      <strong>"{steps.with_noun("step", "steps")} from the dot."</strong>
      " To back out of a dead end, press anywhere on your trail."
    }
  </p>
}

table arrow(key: Str) -> Heading? {
  "ArrowUp"    => :north
  "ArrowRight" => :east
  "ArrowDown"  => :south
  "ArrowLeft"  => :west
  else         => none
}
