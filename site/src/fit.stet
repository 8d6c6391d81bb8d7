// Fits a stroke to a grid. A first track follows the stroke closely, and then each stretch that
// clashes is traced again while the rest holds still, until the strands have made room for each
// other. If that's crowded, or has more bridges than the ink has crossings, lanes are tried too.
import ./following { Course }
import ./grid { Cell, Grid, Line }
import ./growth { Growth }
import ./lanes
import ./maze { Maze }
import ./routes { is_route }
import ./stroke { Point }
import ./tracer { Tracer }
import ./track { Stop }

pub type Fit = fitted(Line) | crowded(List<Cell>) | too_short

const fewest_steps = 3

// How many cells on each side of a clash are traced again, in each round.
const spans = [4, 6, 3, 8, 5, 10, 4, 7, 12, 5, 9, 6]

// No round begins after this many repairs, so that a scribble can't freeze the page.
const most_repairs = 150

// A knot is a stretch of `knot_stops` cells that stands for over twice its length of ink.
const knot_stops = 3
const knot_samples = 13

pub fn fit(points: [Point], grid: Grid) -> Fit {
  spec course = Course { grid, samples: stroke.samples(points, grid) }
  claim if result is :fitted(line) { is_route(grid, line.start, line.moves()) }
  claim if result is :fitted(line) { course.is_followed_by_route(line.start, line.moves()) }
  claim if result is :crowded(cells) {
    cells.size > 0 and every cell in cells { course.passes(cell) }
  }

  if points.is_empty() { return :too_short }
  samples = stroke.samples(points, grid)
  on_ink = fit_toward(samples, samples, grid)
  if on_ink is :too_short or not lanes.could_help(samples, grid) { return on_ink }
  crossings = lanes.crossings(samples)
  surplus = on_ink.bridges().map(count => count - crossings)
  if surplus is some(count) and count <= 0 { return on_ink }

  // Lanes take room, and can undo a thin loop, so they have to do better to be used.
  in_lanes = fit_toward(lanes.aims(samples, grid), samples, grid)
  bridges = in_lanes.bridges() else return on_ink
  if surplus is some(count) and count <= (bridges - crossings).abs() { on_ink } else { in_lanes }
}

// This is none unless the stroke was fitted.
fn Fit.bridges(self) -> Int? {
  :fitted(line) = self else return none
  line.headings.size - Set.of(line.moves().map(move => move.to)).size
}

fn fit_toward(aims: [Point], samples: [Point], grid: Grid) -> Fit {
  spec course = Course { grid, samples }
  claim if result is :fitted(line) { is_route(grid, line.start, line.moves()) }
  claim if result is :fitted(line) { course.is_followed_by_route(line.start, line.moves()) }
  claim if result is :crowded(cells) {
    cells.size > 0 and every cell in cells { course.passes(cell) }
  }

  var tracer = Tracer { grid, samples, aims }
  var stops = tracer.trace(none, none, Map())
  untangle(edit stops, edit tracer)
  proof following.a_track_stays_near_its_stroke(course, stops)

  var crowded = track.clashes(stops)
  for cell in knots(stops, tracer.samples.size) {
    invariant every marked in crowded { course.passes(marked) }

    crowded.add(cell)
  }

  if crowded.size > 0 { return :crowded(crowded.keys()) }
  if stops.size <= fewest_steps { return :too_short }
  line = line_along(stops)
  proof following.an_untangled_track_is_a_route(course, stops, line.start, line.moves())
  :fitted(line)
}

// So the page is never left with a fitted line and nothing to show for it.
pub proof fn a_fitted_stroke_gets_a_maze_that_follows_it(
  points: [Point],
  grid: Grid,
  growth: Growth,
) {
  spec course = Course { grid, samples: stroke.samples(points, grid) }
  claim if fit(points, grid) returns :fitted(line) {
    Maze.around(grid, line, growth) is some(maze)
      and course.is_followed_by_route(maze.passages.entrance, maze.route)
  }
}

fn line_along(stops: [Stop]) -> Line {
  claim has_headings_of(result, stops)

  headings = stops[1..].map(stop => stop.heading else panic("only the first stop has no heading"))
  Line { start: stops[0].cell, headings }
}

spec fn has_headings_of(line: Line, stops: [Stop]) -> Bool {
  stops.size == line.headings.size + 1
    and line.start == stops[0].cell
    and every i in 0..line.headings.size { stops[i + 1].heading == line.headings[i] }
}

// The next finer grid that a crowded stroke fits. Trying them is slow for a scribble that crowds a
// quarter of the sheet, and all but hopeless, so that gets none.
pub fn roomier_grid(points: [Point], grid: Grid, crowded: [Cell]) -> Grid? {
  if 4 * crowded.size > grid.columns * grid.rows { return none }
  Grid.all.first_where(finer => finer.pitch < grid.pitch and fit(points, finer) is :fitted(_))
}

fn untangle(edit stops: List<Stop>, edit tracer: Tracer) {
  proved require tracer.course().is_followed_by(stops)
  claim tracer.course() == old tracer.course() and tracer.course().is_followed_by(stops)

  var repairs = 0, clashes = track.clashes(stops)
  for span in spans {
    if repairs >= most_repairs { return }
    for cell in clashes { tracer.heat.get_or_insert(cell, 0) += 1 }
    var at = 0
    while at < stops.size {
      if clashes.has(stops[at].cell) {
        retrace(edit stops, tracer, at - span, at + span)
        clashes = track.clashes(stops)
        repairs += 1
        at += span
      }

      at += 1
    }
  }
}

// Traces the stretch between two stops again. If it runs past an end, that end may move too.
fn retrace(edit stops: List<Stop>, tracer: Tracer, first: Int, last: Int) {
  proved require tracer.course().is_followed_by(stops) and first < stops.size and last >= 0
  claim tracer.course().is_followed_by(stops)

  stretch = tracer.trace(stops.get(first), stops.get(last), track.traffic(stops, first, last))
  stops = stops[..max(first, 0)] + stretch + stops[min(last + 1, stops.size)..]
}

// The cells where the track has avoided a clash only by leaving out a curl or a scribble.
fn knots(stops: [Stop], sample_count: Int) -> List<Cell> {
  claim every cell in result { track.visits(stops, cell) }

  var cells = List<Cell>()
  for i, stop in stops {
    end = stops.get(i + knot_stops)?.sample else sample_count
    if end - stop.sample > knot_samples { cells.push((stops.get(i + 1) else stop).cell) }
  }

  cells
}
