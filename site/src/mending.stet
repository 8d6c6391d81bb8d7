// A draft may follow its stroke and still leave out a detail, or braid strands that don't meet.
// This drafts it again, with one nudge after another, and marks the place as crowded if none helps.
import ./arms
import ./budget { Budget, most_repairs_in_mending, steps_per_dab }
import ./details { Details }
import ./draft { Draft }
import ./following { Course }
import ./grid { Cell, Grid }
import ./meetings
import ./nudges
import ./scribbles
import ./spots
import ./stroke { Ink }
import ./tracer { Tracer }
import ./track

const most_nudges = 16

// How many cells a nudge may move a bridge.
const bridge_play = 2

pub fn mended(take first: Draft, ink: Ink, grid: Grid, edit budget: Budget) -> Draft {
  spec course = Course { grid, samples: ink.samples }
  proved require first.follows(course)
  claim result.follows(course)
  claim result.crowded.size > 0 or every later in 0..result.stops.size {
    every earlier in 0..later {
      if result.stops[earlier].cell == result.stops[later].cell {
        meetings.is_near_one(result.stops[later].cell, ink.dabs, grid)
      }
    }
  }

  if first.crowded.size > 0
      and (budget.is_spent() or scribbles.is_past_mending(first, ink.samples, grid)) {
    return first
  }

  budget.spend(steps_per_dab * ink.dabs.size)
  wanted = Details(ink, grid)
  along_arms = arms.cells_along(ink.dabs, grid)
  barred = along_arms.union(meetings.cells_far_from(ink.dabs, grid))

  // In a crowded draft, a cell that's used twice is likelier to be a clash, except along an arm.
  braids =
    track.shared_among(first.stops, if first.crowded.is_empty() { barred } else { along_arms })
  var lost = wanted.lost_by(first.stops), repairs = first.cost_in_repairs
  first_losses = cells_of(lost, ink, grid)
  proof following.a_track_stays_near_its_stroke(course, first.stops)
  var fewest_faults = if first.crowded.is_empty() { first_losses + braids } else { first.crowded }
  if fewest_faults.is_empty() { return first }

  // An exaggerated point mustn't curl into a loop. Unbraiding may move bridges a long way, though.
  bridges =
    track.bridges(first.stops).map(it => it.0.cell) + cells_of(wanted.crossings(), ink, grid)
  no_bridges = if braids.is_empty() { far_from(bridges, grid).union(barred) } else { barred }

  // Repairs have done what they can for a tight spot, unless it's only a twist in an arm.
  is_tight = first.crowded.size > 0 and braids.is_empty()
  for seed in 0..most_nudges {
    invariant fewest_faults.size > 0 and every cell in fewest_faults { course.passes(cell) }

    if is_tight or repairs >= most_repairs_in_mending or budget.is_spent() { break }
    aims = nudges.aims(ink.samples, grid, lost, braids.size > 0, seed)
    next = Draft(Tracer { grid, samples: ink.samples, aims, no_bridges }, edit budget)
    losses = wanted.lost_by(next.stops)
    faults = next.crowded + cells_of(losses, ink, grid)
    if faults.is_empty() { return next }
    if faults.size < fewest_faults.size { fewest_faults = faults }
    lost.append(losses)
    repairs += next.cost_in_repairs
  }

  // Details that lie together compete for room, so they're marked together.
  marked = Set.of(fewest_faults + spots.joining(first_losses, fewest_faults))
  Draft { ..first, crowded: marked.keys() }
}

fn cells_of(samples: [Int], ink: Ink, grid: Grid) -> List<Cell> {
  spec course = Course { grid, samples: ink.samples }
  claim every cell in result { course.passes(cell) }

  var cells = List<Cell>()
  for at in samples {
    cells.push(ink.samples[at].cell(grid))
    proof following.passes_the_cell_of_a_sample(course, at)
  }

  cells
}

fn far_from(bridges: [Cell], grid: Grid) -> Set<Cell> {
  all = List.filled_by(grid.columns * grid.rows, i => Cell {
    column: i % grid.columns,
    row: i / grid.columns,
  })

  Set.of(all.filter(cell => bridges.all(it => {
    max((it.column - cell.column).abs(), (it.row - cell.row).abs()) > bridge_play
  })))
}
