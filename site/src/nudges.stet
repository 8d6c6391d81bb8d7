// Aims a track a little differently, when a draft has lost a detail or braided two strands. What
// works depends on just how the ink lies on the grid, so each try leaves its choices to its own
// seed.
import random
import ./grid { Grid }
import ./lanes
import ./stroke { Point }
import ./vector { Vector, moved }

const most_cells_shifted = 0.4

// A lost detail takes in this many samples on each side.
const detail_samples = 6

// To exaggerate a sample is to move it away from the middle of this many on each side of it.
const blur_samples = 4

// The samples round those that were `lost` are exaggerated and shifted. If the draft `is_braided`,
// the whole stroke is shifted, and its strands may change lanes.
pub fn aims(samples: [Point], grid: Grid, lost: [Int], is_braided: Bool, seed: Int) -> List<Point> {
  var rng = random.new(seed)
  sharpness = if seed == 0 { 0.7 } else { 2.0 * rng.float() }
  shift = Vector { x: 2.0 * rng.float() - 1.0, y: 2.0 * rng.float() - 1.0 }
  distance = if seed == 0 { 0.0 } else { most_cells_shifted * F64(grid.pitch) }
  swaps = List.filled_by(8, _ => is_braided and seed > 0 and rng.below(2) == 0)
  usual = if is_braided or seed % 2 == 1 {
    lanes.aims(samples, grid, swaps)
  } else {
    samples.list()
  }

  List.filled_by(samples.size, i => {
    is_lost = lost.any(at => (at - i).abs() <= detail_samples)
    aim = if is_lost or is_braided { moved(usual[i], shift, distance) } else { usual[i] }
    if is_lost { moved(aim, bulge(samples, i), sharpness) } else { aim }
  })
}

// How a sample stands out from those round it.
fn bulge(samples: [Point], i: Int) -> Vector {
  var x = 0, y = 0
  for near in i - blur_samples..=i + blur_samples {
    other = samples[near.clamp(0, samples.size - 1)]
    x += samples[i].x - other.x
    y += samples[i].y - other.y
  }

  count = F64(2 * blur_samples + 1)
  Vector { x: F64(x) / count, y: F64(y) / count }
}
