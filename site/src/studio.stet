// The drawing or the words, and the maze that's made from it.
import json { Json }
import storage
import extra/undo
import ./fit { Fit }
import ./grid { Grid }
import ./growth { Growth }
import ./lettering
import ./maze { Maze }
import ./room
import ./stencils { Shape }
import ./stroke { Point }
import ./words { Words }

// Words take the place of a stroke, and are lettered afresh for the grid, which always holds them.
pub data Design {
  stroke: List<Point> = [],
  words: Words? = none,
  grid: Grid = :classic,
  growth: Growth = Growth {},
} where if words is some(written) { stroke.is_empty() and room.holds(grid, written) } else { true }

Design is Json

var history = undo.History<Design>.new(max_steps: 100)

live saved = storage.slot(
  "design",
  Design { stroke: Shape.heart.stroke() },
  on.outside_change: forget_history(),
)

// This many of the longest strokes take under half of what a browser will store.
const steps_after_reload = 10

// The designs that Undo would go back to from `latest`, with the nearest first.
data Past { latest: Design? = none, earlier: List<Design> = [] }
Past is Json

// Each tab has its own. If it can't be saved, Undo still works until a reload.
live past = storage.slot("past", Past {}, area: :session, shows_notice: false)

task restore_history {
  // If another tab has changed the design since, these steps would undo its work.
  if @past.value.latest != @design { return }
  for step in reverse @past.value.earlier { @history.record(step) }
}

fn forget_history() {
  @history.clear()
  @past.set(Past {})
  @notice = none
}

pub live design = @saved.value
pub live can_undo = @history.can_undo()
pub live can_redo = @history.can_redo()

pub live is_blank = @design.stroke.is_empty() and @design.words is none

pub live fitted: Fit = if @design.words is some(written) {
  :fitted(lettering.line(written, @design.grid))
} else {
  fit.fit(@design.stroke, @design.grid)
}

pub live maze: Maze? = if @fitted is :fitted(line) {
  Maze.around(@design.grid, line, @design.growth)
} else {
  none
}

// fit.stet proves that a fitted line gets a maze. This checks how the two are joined up here.
tested claim (@fitted is :fitted(_)) == (@maze is not none)

fn change(make_change: fn(edit Design)) {
  var next = copy @design
  make_change(edit next)
  if next == @design { return }
  @history.record(@design)
  save(next)
}

fn save(latest: Design) {
  var rewound = copy @history, step = copy latest, earlier = List<Design>()
  while earlier.size < steps_after_reload and rewound.undo(edit step) { earlier.push(step) }
  @saved.set(latest)
  @past.set(Past { latest, earlier })
  @notice = none
}

pub fn draw(points: [Point]) {
  change(it => it = Design { ..it, stroke: points, words: none })
  reset_field()
}

pub fn can_use(grid: Grid) -> Bool { @design.words.map(it => room.holds(grid, it)) else true }

pub fn use_grid(grid: Grid) {
  if can_use(grid) { change(it => it.grid = grid) }
}

pub fn use_decoy_bridges(is_on: Bool) { change(it => it.growth.has_decoy_bridges = is_on) }

pub fn use_short_false_turns(is_on: Bool) { change(it => it.growth.has_short_false_turns = is_on) }

pub fn regrow() { change(it => it.growth.seed = it.growth.seed +% 1) }

pub fn go_back() {
  var next = copy @design
  if not @history.undo(edit next) { return }
  save(next)
  reset_field()
}

pub fn go_forward() {
  var next = copy @design
  if not @history.redo(edit next) { return }
  save(next)
  reset_field()
}

// What's been typed and not yet written. Without that, the field shows the design's words.
var typed: Text? = none

pub live field = @typed else @design.words?.text() else ""

// What there is to say about the last try at writing.
pub type Notice = moved(Grid) | stray(Text) | third_word | too_long(Words)

pub var notice: Notice? = none

pub fn type_in(text: Str) { (@typed, @notice) = (text, none) }

fn reset_field() { (@typed, @notice) = (none, none) }

pub fn write() {
  match words.read(@field) {
    :blank => {}
    :stray(character) => @notice = :stray(character)
    :third_word => @notice = :third_word
    :words(written) => {
      chosen = @design.grid
      grid = room.grid_for(written, chosen) else {
        @notice = :too_long(written)
        return
      }

      change(it => it = Design { ..it, stroke: [], words: written, grid })
      reset_field()
      if grid != chosen { @notice = :moved(grid) }
    }
  }
}
