// Tells when a stroke is a scribble. Those are the slowest strokes to fit, and the least likely to,
// so each of the fitter's remedies has its own test here of whether it's worth trying.
import ./budget { most_repairs_in_mending }
import ./draft { Draft }
import ./grid { Cell, Grid }
import ./stroke { Point }

// A line puts about two samples in each of its cells. So with more than the first of these, it's
// gone over more than three times, and with more than the second, it's colored in.
const overdrawn_samples = 6
const blot_samples = 24

// Lanes are no use if the stroke is overdrawn as a whole.
pub fn is_past_lanes(samples: [Point], grid: Grid) -> Bool {
  samples.size > overdrawn_samples * samples_by_cell(samples, grid).size
}

// A crowded draft is also past mending if there's no room for another that costs as much. So it is
// if even one cell is colored in, since that's slow to measure.
pub fn is_past_mending(crowded: Draft, samples: [Point], grid: Grid) -> Bool {
  crowded.cost_in_repairs > most_repairs_in_mending / 2
    or is_past_lanes(samples, grid)
    or samples_by_cell(samples, grid).any((_, count) => count > blot_samples)
}

// A finer grid is all but hopeless for a stroke that crowds a quarter of the sheet.
pub fn is_past_finer_grids(crowded: [Cell], grid: Grid) -> Bool {
  4 * crowded.size > grid.columns * grid.rows
}

fn samples_by_cell(samples: [Point], grid: Grid) -> Map<Cell, Int> {
  var counts = Map<Cell, Int>()
  for sample in samples { counts.get_or_insert(sample.cell(grid), 0) += 1 }

  counts
}
