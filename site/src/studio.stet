// The drawing, and the maze that's made from it.
import json { Json }
import storage
import extra/undo
import ./fit
import ./grid { Grid }
import ./growth { Growth }
import ./maze { Maze }
import ./stencils { Shape }
import ./stroke { Point }

pub data Design { stroke: List<Point> = [], grid: Grid = :classic, growth: Growth = Growth {} }
Design is Json

var history = undo.History<Design>.new(max_steps: 100)

live saved = storage.slot(
  "design",
  Design { stroke: Shape.heart.stroke() },
  on.outside_change: forget_history(),
)

// This many of the longest strokes take under half of what a browser will store.
const steps_after_reload = 10

// The designs that Undo would go back to from `latest`, with the nearest first.
data Past { latest: Design? = none, earlier: List<Design> = [] }
Past is Json

// Each tab has its own. If it can't be saved, Undo still works until a reload.
live past = storage.slot("past", Past {}, area: :session, shows_notice: false)

task restore_history {
  // If another tab has changed the design since, these steps would undo its work.
  if @past.value.latest != @design { return }
  for step in reverse @past.value.earlier { @history.record(step) }
}

fn forget_history() {
  @history.clear()
  @past.set(Past {})
}

pub live design = @saved.value
pub live can_undo = @history.can_undo()
pub live can_redo = @history.can_redo()

pub live fitted = fit.fit(@design.stroke, @design.grid)

pub live maze: Maze? = if @fitted is :fitted(line) {
  Maze.around(@design.grid, line, @design.growth)
} else {
  none
}

// fit.stet proves that a fitted line gets a maze. This checks how the two are joined up here.
tested claim (@fitted is :fitted(_)) == (@maze is not none)

fn change(make_change: fn(edit Design)) {
  var next = copy @design
  make_change(edit next)
  if next == @design { return }
  @history.record(@design)
  save(next)
}

fn save(latest: Design) {
  var rewound = copy @history, step = copy latest, earlier = List<Design>()
  while earlier.size < steps_after_reload and rewound.undo(edit step) { earlier.push(step) }
  @saved.set(latest)
  @past.set(Past { latest, earlier })
}

pub fn draw(points: [Point]) { change(it => it.stroke = points) }

pub fn use_grid(grid: Grid) { change(it => it.grid = grid) }

pub fn use_decoy_bridges(is_on: Bool) { change(it => it.growth.has_decoy_bridges = is_on) }

pub fn regrow() { change(it => it.growth.seed = it.growth.seed +% 1) }

pub fn go_back() {
  var next = copy @design
  if @history.undo(edit next) { save(next) }
}

pub fn go_forward() {
  var next = copy @design
  if @history.redo(edit next) { save(next) }
}
