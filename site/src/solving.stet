// An attempt that's being made by hand. A drag's steps show at once, but they may have to be taken
// back, since the drag may turn out to be a pinch or a palm.
import ./attempt { Attempt }
import ./gestures { Gesture }
import ./grid { Heading }

// A pinch takes back only the steps that haven't been kept, and `last_kept` is none if there are no
// such steps. A palm also takes back those that were kept when a second finger joined its drag, and
// `before_drag` is none if there are none of those.
pub type Solving { pub readonly attempt: Attempt, last_kept: Attempt?, before_drag: Attempt? }

pub fn Solving.new(take attempt: Attempt) -> Solving {
  Solving { attempt, last_kept: none, before_drag: none }
}

// Returns whether the attempt is now to be saved.
pub fn Solving.follow(edit self, gesture: Gesture) -> Bool {
  grid = @attempt.maze.passages.grid
  match gesture {
    :begin(point) => {
      @before_drag = none
      @use_pencil(it => it.press(point.cell(grid)))
    }
    :drag(point) => @use_pencil(it => it.drag_to(point.cell(grid)))
    :joined => {
      if @last_kept is not none { @before_drag = @last_kept }
      return @keep()
    }
    :pinch | :finger_taken => @take_back_unkept_steps()
    :lift | :cancel => return @keep()
    :palm => return @take_back_drag()
  }

  false
}

// Returns whether the attempt is now to be saved.
pub fn Solving.steer(edit self, heading: Heading) -> Bool {
  @use_pencil(it => it.steer(heading))
  @keep()
}

pub fn Solving.start_again(edit self) {
  @attempt.rub_out()
  @last_kept = none
}

// A maze that's been solved stays so.
fn Solving.use_pencil(edit self, act: fn(edit Attempt)) {
  if @attempt.is_solved() { return }
  before = copy @attempt
  act(edit @attempt)
  if @last_kept is none and @attempt.pencil != before.pencil { @last_kept = before }
}

// Returns whether there were any steps to keep.
fn Solving.keep(edit self) -> Bool { @last_kept.take() is not none }

fn Solving.take_back_unkept_steps(edit self) { @attempt = @last_kept.take() else return }

// Returns whether any of its steps had been kept.
fn Solving.take_back_drag(edit self) -> Bool {
  @take_back_unkept_steps()
  @attempt = @before_drag.take() else return false
  true
}
