// Fits a stroke to a grid. A first draft keeps to the ink. If that's crowded, or has more bridges
// than the ink has crossings, lanes are tried too. Then the better one is checked, and mended.
import ./budget { Budget }
import ./draft { Draft }
import ./following { Course }
import ./grid { Cell, Grid, Line, Move }
import ./growth { Growth }
import ./lanes
import ./maze { Maze }
import ./meetings
import ./mending
import ./routes { is_route }
import ./scribbles
import ./stroke { Point }
import ./tracer { Tracer }
import ./track { Stop }

// `roomier` is the next finer grid that the stroke was found to fit.
pub type Fit = fitted(Line) | crowded(cells: List<Cell>, roomier: Grid?) | too_short

const fewest_steps = 3

// The page is held until there's an answer, so all of it comes out of one budget.
pub fn fit(points: [Point], grid: Grid, allowed: Budget = Budget()) -> Fit {
  spec course = Course { grid, samples: stroke.ink(points, grid).samples }
  claim if result is :fitted(line) { is_route(grid, line.start, line.moves()) }
  claim if result is :fitted(line) { course.is_followed_by_route(line.start, line.moves()) }
  claim if result is :fitted(line) { has_no_false_bridge(line.moves(), points, grid) }
  claim if result is :crowded(cells, _) {
    cells.size > 0 and every cell in cells { course.passes(cell) }
  }

  if points.is_empty() { return :too_short }
  var budget = allowed
  best = best_draft(points, grid, edit budget)
  if best.crowded.size > 0 {
    return :crowded(best.crowded, roomier_grid(points, grid, best.crowded, edit budget))
  }

  if best.stops.size <= fewest_steps { return :too_short }
  line = line_along(best.stops)
  proof following.an_untangled_track_is_a_route(course, best.stops, line.start, line.moves())
  :fitted(line)
}

// Whether each cell that a route goes through twice is near a place where the ink meets itself.
spec fn has_no_false_bridge(moves: [Move], points: [Point], grid: Grid) -> Bool {
  every later in 0..moves.size {
    every earlier in 0..later {
      if moves[earlier].to == moves[later].to {
        meetings.is_near_one(moves[later].to, stroke.ink(points, grid).dabs, grid)
      }
    }
  }
}

// Whatever the budget can't afford to repair or mend is left crowded.
fn best_draft(points: [Point], grid: Grid, edit budget: Budget) -> Draft {
  ink = stroke.ink(points, grid)
  mending.mended(first_draft(ink.samples, grid, edit budget), ink, grid, edit budget)
}

fn first_draft(samples: [Point], grid: Grid, edit budget: Budget) -> Draft {
  claim result.follows(Course { grid, samples })

  on_ink = Draft(Tracer { grid, samples, aims: samples }, edit budget)
  is_short = on_ink.crowded.is_empty() and on_ink.stops.size <= fewest_steps
  if is_short or budget.is_spent() or scribbles.is_past_lanes(samples, grid) { return on_ink }
  crossings = lanes.plain_crossings(samples)
  surplus = bridges_of(on_ink).map(count => count - crossings)
  if surplus is some(count) and count <= 0 { return on_ink }

  // Lanes take room, and can undo a thin loop, so they have to do better to be used.
  in_lanes = Draft(Tracer { grid, samples, aims: lanes.aims(samples, grid) }, edit budget)
  bridges = bridges_of(in_lanes) else return on_ink
  if surplus is some(count) and count <= (bridges - crossings).abs() { on_ink } else { in_lanes }
}

fn could_be_a_route(draft: Draft) -> Bool {
  draft.crowded.is_empty() and draft.stops.size > fewest_steps
}

fn bridges_of(draft: Draft) -> Int? {
  if not could_be_a_route(draft) { return none }
  track.bridges(draft.stops).size
}

// So the page is never left with a fitted line and nothing to show for it.
pub proof fn a_fitted_stroke_gets_a_maze_that_follows_it(
  points: [Point],
  grid: Grid,
  growth: Growth,
) {
  spec course = Course { grid, samples: stroke.ink(points, grid).samples }
  claim if fit(points, grid) returns :fitted(line) {
    Maze.around(grid, line, growth) is some(maze)
      and course.is_followed_by_route(maze.passages.entrance, maze.route)
  }
}

fn line_along(stops: [Stop]) -> Line {
  claim has_headings_of(result, stops)

  headings = stops[1..].map(stop => stop.heading else panic("only the first stop has no heading"))
  Line { start: stops[0].cell, headings }
}

spec fn has_headings_of(line: Line, stops: [Stop]) -> Bool {
  stops.size == line.headings.size + 1
    and line.start == stops[0].cell
    and every i in 0..line.headings.size { stops[i + 1].heading == line.headings[i] }
}

// The next finer grid that a crowded stroke fits.
fn roomier_grid(points: [Point], grid: Grid, crowded: [Cell], edit budget: Budget) -> Grid? {
  if scribbles.is_past_finer_grids(crowded, grid) { return none }
  for finer in Grid.all.filter(it => it.pitch < grid.pitch) {
    if budget.is_spent() { break }

    // If the budget ran out on the way, a whole one might come to another answer.
    if could_be_a_route(best_draft(points, finer, edit budget)) and not budget.is_spent() {
      return finer
    }
  }

  none
}
