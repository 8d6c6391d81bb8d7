// Fits a stroke to a grid. A first draft keeps to the ink. If that's crowded, or has more bridges
// than the ink has crossings, lanes are tried too. Then the better one is checked, and mended.
import ./draft { Draft }
import ./following { Course }
import ./grid { Cell, Grid, Line }
import ./growth { Growth }
import ./lanes
import ./maze { Maze }
import ./mending
import ./routes { is_route }
import ./stroke { Point }
import ./tracer { Tracer }
import ./track { Stop }

pub type Fit = fitted(Line) | crowded(List<Cell>) | too_short

const fewest_steps = 3

pub fn fit(points: [Point], grid: Grid) -> Fit {
  spec course = Course { grid, samples: stroke.ink(points, grid).samples }
  claim if result is :fitted(line) { is_route(grid, line.start, line.moves()) }
  claim if result is :fitted(line) { course.is_followed_by_route(line.start, line.moves()) }
  claim if result is :crowded(cells) {
    cells.size > 0 and every cell in cells { course.passes(cell) }
  }

  if points.is_empty() { return :too_short }
  ink = stroke.ink(points, grid)
  best = mending.mended(first_draft(ink.samples, grid), ink, grid)
  if best.crowded.size > 0 { return :crowded(best.crowded) }
  if best.stops.size <= fewest_steps { return :too_short }
  line = line_along(best.stops)
  proof following.an_untangled_track_is_a_route(course, best.stops, line.start, line.moves())
  :fitted(line)
}

fn first_draft(samples: [Point], grid: Grid) -> Draft {
  claim result.follows(Course { grid, samples })

  on_ink = Draft(Tracer { grid, samples, aims: samples })
  is_short = on_ink.crowded.is_empty() and on_ink.stops.size <= fewest_steps
  if is_short or not lanes.could_help(samples, grid) { return on_ink }
  crossings = lanes.crossings(samples)
  surplus = bridges_of(on_ink).map(count => count - crossings)
  if surplus is some(count) and count <= 0 { return on_ink }

  // Lanes take room, and can undo a thin loop, so they have to do better to be used.
  in_lanes = Draft(Tracer { grid, samples, aims: lanes.aims(samples, grid) })
  bridges = bridges_of(in_lanes) else return on_ink
  if surplus is some(count) and count <= (bridges - crossings).abs() { on_ink } else { in_lanes }
}

// This is none unless the draft could be a route.
fn bridges_of(draft: Draft) -> Int? {
  if draft.crowded.size > 0 or draft.stops.size <= fewest_steps { return none }
  track.bridges(draft.stops).size
}

// So the page is never left with a fitted line and nothing to show for it.
pub proof fn a_fitted_stroke_gets_a_maze_that_follows_it(
  points: [Point],
  grid: Grid,
  growth: Growth,
) {
  spec course = Course { grid, samples: stroke.ink(points, grid).samples }
  claim if fit(points, grid) returns :fitted(line) {
    Maze.around(grid, line, growth) is some(maze)
      and course.is_followed_by_route(maze.passages.entrance, maze.route)
  }
}

fn line_along(stops: [Stop]) -> Line {
  claim has_headings_of(result, stops)

  headings = stops[1..].map(stop => stop.heading else panic("only the first stop has no heading"))
  Line { start: stops[0].cell, headings }
}

spec fn has_headings_of(line: Line, stops: [Stop]) -> Bool {
  stops.size == line.headings.size + 1
    and line.start == stops[0].cell
    and every i in 0..line.headings.size { stops[i + 1].heading == line.headings[i] }
}

// The next finer grid that a crowded stroke fits. Trying them is slow for a scribble that crowds a
// quarter of the sheet, and all but hopeless, so that gets none.
pub fn roomier_grid(points: [Point], grid: Grid, crowded: [Cell]) -> Grid? {
  if 4 * crowded.size > grid.columns * grid.rows { return none }
  Grid.all.first_where(finer => finer.pitch < grid.pitch and fit(points, finer) is :fitted(_))
}
