// Where a stroke runs along itself, each of its two strands needs a lane. A repair sees only a few
// cells, so repairs alone would braid the strands. This chooses their sides for a whole stretch.
import ./cuts { Pair }
import ./grid { Grid }
import ./stroke { Point }
import ./vector { Vector, moved }

// Two strands run together if they're this near, and the cosine between them is this large.
const cells_apart = 1.5
const least_cosine = 0.8

// A lane is a little wider than a cell, or two of them could touch once they're rounded to cells.
const lane_cells = 1.1

// A strand that doesn't get this many of the sheet's units past another has only wobbled over it.
const least_clearance = 2.0

// A strand is a sample and this many on each side of it.
const strand_samples = 3

// How many times the stroke plainly crosses itself, and doesn't just wobble over a strand.
pub fn plain_crossings(samples: [Point]) -> Int {
  cuts.among(samples, :on_the_right).count(cut => {
    gets_clear(samples, cut.later, cut.earlier) and gets_clear(samples, cut.earlier, cut.later)
  })
}

// Whether the strand round the step to one sample is clear of the step to another, on both sides.
fn gets_clear(samples: [Point], one: Int, other: Int) -> Bool {
  (from, to) = (samples[other - 1], samples[other])
  across = Vector(from, to).across()
  before = across.dot(Vector(from, at_or_end(samples, one - 2)))
  after = across.dot(Vector(from, at_or_end(samples, one + 1)))
  min(before, after) <= -least_clearance and max(before, after) >= least_clearance
}

// The samples, with those that run together moved a lane's width apart. `swaps` says which of the
// long stretches have their strands change sides, and it repeats if there are more of those.
pub fn aims(samples: [Point], grid: Grid, swaps: [Bool] = [false]) -> List<Point> {
  var found = samples.list(), long_ones = 0
  for stretch in doubled_stretches(samples, grid) {
    // The strands keep to the sides that they were mostly drawn on. That's judged a little way
    // along them, since if one lies exactly on the other, only the places where they part can tell.
    lean = stretch.sum(it => gap(it, samples, -strand_samples) + gap(it, samples, strand_samples))
    var side = if lean < 0.0 { -1.0 } else { 1.0 }
    if stretch.size >= 2 * strand_samples {
      if swaps[long_ones % swaps.size] { side = -side }
      long_ones += 1
    }

    for pair in stretch {
      across = across_at(samples, pair.later)

      // On a slant, a corridor is a staircase, which takes a wider lane.
      width = lane_cells * F64(grid.pitch) * (across.x.abs() + across.y.abs())
      push = side * max(width - side * gap(pair, samples, 0), 0.0) / 2.0
      found[pair.later] = moved(samples[pair.later], across, push)
      found[pair.earlier] = moved(samples[pair.earlier], across, -push)
    }
  }

  found
}

// How far across it is from the earlier strand to the later, `offset` samples further along each.
fn gap(pair: Pair, samples: [Point], offset: Int) -> F64 {
  (from, to) = (at_or_end(samples, pair.earlier + offset), at_or_end(samples, pair.later + offset))
  across_at(samples, pair.later).dot(Vector(from, to))
}

fn doubled_stretches(samples: [Point], grid: Grid) -> List<List<Pair>> {
  var stretches = List<List<Pair>>()
  for later in 0..samples.size {
    pair = pair_at(samples, later, grid) else continue
    if stretches.last()?.last()?.later != later - 1 { stretches.push([]) }
    stretches[stretches.size - 1].push(pair)
  }

  stretches
}

// Pairs a sample with the nearest earlier one that runs alongside it, in either direction.
fn pair_at(samples: [Point], later: Int, grid: Grid) -> Pair? {
  across = across_at(samples, later)
  var nearest = cells_apart * F64(grid.pitch), found: Pair? = none
  for earlier in 0..later - strand_samples {
    distance = samples[later].distance_to(samples[earlier])
    if distance < nearest and across.dot(across_at(samples, earlier)).abs() >= least_cosine {
      nearest = distance
      found = Pair { earlier, later }
    }
  }

  found
}

// The direction at right angles to a sample's strand.
fn across_at(samples: [Point], i: Int) -> Vector {
  Vector(at_or_end(samples, i - 1), at_or_end(samples, i + 1)).across()
}

fn at_or_end(samples: [Point], i: Int) -> Point { samples[i.clamp(0, samples.size - 1)] }
