// A draft may follow its stroke and still leave out a detail, or braid strands that don't meet.
// This drafts it again, with one nudge after another, and marks the place as crowded if none helps.
import ./bans { Bans }
import ./budget { Budget, most_repairs_in_mending, steps_per_dab }
import ./details { Details }
import ./draft { Draft }
import ./following { Course }
import ./grid { Cell, Grid }
import ./meetings
import ./nudges
import ./scribbles
import ./spots
import ./stroke { Ink }
import ./tracer { Tracer }
import ./track

const most_nudges = 16

pub fn mended(take first: Draft, ink: Ink, grid: Grid, edit budget: Budget) -> Draft {
  spec course = Course { grid, samples: ink.samples }
  proved require first.follows(course)
  claim result.follows(course)
  claim result.crowded.size > 0 or every later in 0..result.stops.size {
    every earlier in 0..later {
      if result.stops[earlier].cell == result.stops[later].cell {
        meetings.is_near_one(result.stops[later].cell, ink.dabs, grid)
      }
    }
  }

  if is_hopeless(first, ink, grid, budget) { return first }
  proof following.a_track_stays_near_its_stroke(course, first.stops)
  faults = Faults(first, ink, grid, edit budget)
  if faults.cells.is_empty() { return first }
  match nudged(first, faults, ink, grid, edit budget) {
    :faultless(draft) => {
      proof following.a_track_stays_near_its_stroke(course, draft.stops)
      draft
    }
    :fewest_faults(cells) => Draft { ..first, crowded: cells_to_ring(cells, faults, ink, grid) }
  }
}

// Only a draft that's marked already may go unchecked.
fn is_hopeless(first: Draft, ink: Ink, grid: Grid, budget: Budget) -> Bool {
  first.crowded.size > 0
    and (budget.is_spent() or scribbles.is_past_mending(first, ink.samples, grid))
}

// How a first draft falls short of the `details` and `bans` that its ink calls for. `lost` has the
// samples at the details that it leaves out, and `cells` has what would be marked if it were kept.
type Faults { details: Details, bans: Bans, lost: List<Int>, is_braided: Bool, cells: List<Cell> }

fn Faults.new(first: Draft, ink: Ink, grid: Grid, edit budget: Budget) -> Faults {
  budget.spend(steps_per_dab * ink.dabs.size)
  (details, bans) = (Details(ink, grid), Bans(ink.dabs, grid))
  (lost, braids) = (details.lost_by(first.stops), bans.braids_in(first))
  cells = if first.crowded.is_empty() { cells_of(lost, ink, grid) + braids } else { first.crowded }
  Faults { details, bans, lost, is_braided: braids.size > 0, cells }
}

// If no nudge gave a faultless draft, this has the faults of the draft that came nearest.
type Nudged = faultless(Draft) | fewest_faults(List<Cell>)

fn nudged(first: Draft, faults: Faults, ink: Ink, grid: Grid, edit budget: Budget) -> Nudged {
  spec course = Course { grid, samples: ink.samples }
  proved require faults.cells.size > 0 and every cell in faults.cells { course.passes(cell) }
  claim match result {
    :faultless(draft) => draft.follows(course)
      and draft.crowded.is_empty()
      and track.shares_none_of(draft.stops, faults.bans.far_from_meetings)
    :fewest_faults(cells) => cells.size > 0 and every cell in cells { course.passes(cell) }
  }

  // Repairs have done what they can for a tight spot, unless it's only a twist in an arm.
  if first.crowded.size > 0 and not faults.is_braided { return :fewest_faults(faults.cells) }

  no_bridges = banned_to_nudges(first, faults, ink, grid)
  var fewest = copy faults.cells, lost = copy faults.lost, repairs = first.cost_in_repairs
  for seed in 0..most_nudges {
    if repairs >= most_repairs_in_mending or budget.is_spent() { break }
    aims = nudges.aims(ink.samples, grid, lost, faults.is_braided, seed)
    next = Draft(Tracer { grid, samples: ink.samples, aims, no_bridges }, edit budget)
    losses = faults.details.lost_by(next.stops)
    cells = next.crowded + cells_of(losses, ink, grid)
    if cells.is_empty() { return :faultless(next) }
    if cells.size < fewest.size { fewest = cells }
    lost.append(losses)
    repairs += next.cost_in_repairs
  }

  :fewest_faults(fewest)
}

// An exaggerated point mustn't curl into a loop, so a nudge may only have bridges about where the
// first draft or the ink's loops do. Unbraiding may move bridges a long way, though.
fn banned_to_nudges(first: Draft, faults: Faults, ink: Ink, grid: Grid) -> Set<Cell> {
  claim every cell in faults.bans.far_from_meetings { result.has(cell) }

  if faults.is_braided { return faults.bans.cells() }
  bridges = track.bridges(first.stops).map(it => it.0.cell)
  faults.bans.pinning(bridges + cells_of(faults.details.crossings(), ink, grid), grid)
}

// Details that lie together compete for room, so any that the first draft lost are marked along
// with a fault that's beside them.
fn cells_to_ring(fewest: [Cell], faults: Faults, ink: Ink, grid: Grid) -> List<Cell> {
  spec course = Course { grid, samples: ink.samples }
  claim every cell in fewest { result.has(cell) }
  claim every cell in result { fewest.has(cell) or course.passes(cell) }

  Set.of(fewest + spots.joining(cells_of(faults.lost, ink, grid), fewest)).keys()
}

fn cells_of(samples: [Int], ink: Ink, grid: Grid) -> List<Cell> {
  spec course = Course { grid, samples: ink.samples }
  claim every cell in result { course.passes(cell) }

  var cells = List<Cell>()
  for at in samples {
    cells.push(ink.samples[at].cell(grid))
    proof following.passes_the_cell_of_a_sample(course, at)
  }

  cells
}
