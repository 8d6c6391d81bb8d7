// Solving a maze on the screen, by dragging or with the arrow keys.
import icons { Icon }
import ./board { DragBoard }
import ./grid { Heading }
import ./maze { Maze }
import ./paths { Highlight, Thread }
import ./picture { Picture }
import ./solving { Solving }
import ./trails { Solver }

// `children` go at the bottom of the panel.
pub view SolveStep(maze: Maze, solver: Solver, children: view()) {
  var solving = Solving(trails.resume(solver, maze))

  // A trail is only ever drawn on its own maze, even in the moment before `resume` catches up.
  live shown = @solving.attempt.maze
  live trail = @solving.attempt.pencil.trail
  live is_solved = @solving.attempt.is_solved()

  task resume {
    restart on maze

    if @shown.value != maze { @solving = Solving(trails.resume(solver, maze)) }
  }

  fn save() { trails.save(solver, @solving.attempt) }

  fn steer(event: KeyEvent) {
    heading = arrow(event.key) else return
    event.prevent_default()
    if @solving.steer(heading) { save() }
  }

  fn start_again() {
    @solving.start_again()
    save()
    Window.focus("solving")
  }

  <DragBoard
    id="solving"
    class="solving"
    class.solved={@is_solved}
    tabindex="0"
    role="application"
    aria-label="The maze. Use the arrow keys to move."
    on.gesture={if @solving.follow(value) { save() }}
    on.keydown={steer(event)}
  >
    highlight = Highlight {
      kind: if @is_solved { "route" } else { "pencil" },
      thread: Thread.along(@shown.passages, @trail),
    }
    <Picture maze={@shown} highlights={[highlight]}/>
    if not @is_solved {
      <circle
        class="tip"
        r="0.2"
        transform={picture.in_cell(@solving.attempt.tip(), @shown.passages.grid)}
      />
    }
  </DragBoard>
  <aside class="panel">
    <hgroup>
      <h2>"Find the picture"</h2>
      <p>
        "Drag from the dot to the star, or click the maze and use the arrow keys. At a bridge, go straight over or straight under."
      </p>
    </hgroup>
    <Progress steps={@trail.size} is_solved={@is_solved}/>
    <button disabled={@trail.is_empty()} on.click={start_again()}>
      <Icon name={icons.rotate_ccw}/>"Start again"
    </button>
    children()
  </aside>
}

view Progress(steps: Int, is_solved: Bool) {
  <p class="note" class.searching={not is_solved} role="status">
    if is_solved {
      <strong>"You found it!"</strong>
      " The way that you came is the secret picture, all {steps} steps of it."
    } else {
      <strong>"{steps.with_noun("step", "steps")} from the dot."</strong>
      " To back out of a dead end, press anywhere on your trail."
    }
  </p>
}

table arrow(key: Str) -> Heading? {
  "ArrowUp"    => :north
  "ArrowRight" => :east
  "ArrowDown"  => :south
  "ArrowLeft"  => :west
  else         => none
}
