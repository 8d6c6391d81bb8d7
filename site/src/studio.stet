// The drawing, and the maze that's made from it.
import json { Json }
import storage
import extra/undo
import ./fit
import ./grid { Grid }
import ./growth { Growth }
import ./maze { Maze }
import ./stencils { Shape }
import ./stroke { Point }

pub data Design { stroke: List<Point> = [], grid: Grid = :classic, growth: Growth = Growth {} }
Design is Json

var history = undo.History<Design>.new(max_steps: 100)

live saved = storage.slot(
  "design",
  Design { stroke: Shape.heart.stroke() },
  on.outside_change: @history.clear(),
)

pub live design = @saved.value
pub live can_undo = @history.can_undo()
pub live can_redo = @history.can_redo()

pub live fitted = fit.fit(@design.stroke, @design.grid)

pub live maze: Maze? = if @fitted is :fitted(line) {
  Maze.around(@design.grid, line, @design.growth)
} else {
  none
}

// fit.stet proves that a fitted line gets a maze. This checks how the two are joined up here.
tested claim (@fitted is :fitted(_)) == (@maze is not none)

fn change(make_change: fn(edit Design)) {
  var next = copy @design
  make_change(edit next)
  if next == @design { return }
  @history.record(@design)
  @saved.set(next)
}

pub fn draw(points: [Point]) { change(it => it.stroke = points) }

pub fn use_grid(grid: Grid) { change(it => it.grid = grid) }

pub fn use_decoy_bridges(is_on: Bool) { change(it => it.growth.has_decoy_bridges = is_on) }

pub fn regrow() { change(it => it.growth.seed = it.growth.seed +% 1) }

pub fn go_back() {
  var next = copy @design
  if @history.undo(edit next) { @saved.set(next) }
}

pub fn go_forward() {
  var next = copy @design
  if @history.redo(edit next) { @saved.set(next) }
}
