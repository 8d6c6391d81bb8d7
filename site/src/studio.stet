// The drawing, and the maze that's made from it.
import ./fit
import ./grid { Grid }
import ./growth { Growth }
import ./maze { Maze }
import ./stroke { Point }

pub data Design { stroke: List<Point> = [], grid: Grid = :classic, growth: Growth = Growth {} }

pub var design = Design {}

pub live fitted = fit.fit(@design.stroke, @design.grid)

pub live maze: Maze? = if @fitted is :fitted(line) {
  Maze.around(@design.grid, line, @design.growth)
} else {
  none
}

pub fn draw(take points: List<Point>) { @design.stroke = points }
