// The loops of a stroke that are large enough for a route to keep their bridges.
import ./cuts { Pair }
import ./grid { Grid }
import ./stroke { Dab, Ink, Point }
import ./track { Stop }

// Two cells, less a little for rounding.
const least_cells_across = 1.9

// A bridge may be this many samples along each strand from the crossing that it stands for.
const bridge_samples = 3

// The ink crosses itself as it comes to the samples `from` and `to`. `crossing` has all the pairs
// round about there in which the two strands are within a cell of each other.
pub type Loop { pub readonly from: Int, pub readonly to: Int, crossing: Set<Pair> }

pub fn loops(ink: Ink, grid: Grid) -> List<Loop> {
  all_cuts = Set.of(cuts.among(ink.samples, :later_moved))
  var found = List<Loop>(), seen = Set<Pair>()
  for cut in all_cuts {
    if seen.has(cut) { continue }
    crossing = pairs_around(cut, all_cuts, ink.samples, grid)
    seen.add_all(crossing)

    // Strands that cross and cross back, without getting clear of each other, have only grazed.
    if crossing.count(pair => all_cuts.has(pair)) % 2 == 0 { continue }
    if crossing.any(pair => is_shut(pair, ink.samples, grid)) { continue }
    if is_large(ink.dabs.filter(dab => cut.earlier - 1 <= dab.sample < cut.later), grid) {
      found.push(Loop { from: cut.earlier, to: cut.later, crossing })
    }
  }

  found
}

// The pairs that two walkers could get to from `start`, while they stay within a cell. A cut always
// counts, so that no pair is in two crossings, and none is walked to twice.
fn pairs_around(start: Pair, all_cuts: Set<Pair>, samples: [Point], grid: Grid) -> Set<Pair> {
  var pairs = Set.of([start]), at = 0
  while at < pairs.size {
    Pair { earlier, later } = pairs.key_at(at)
    for step in [-1, 1] {
      for next in [Pair { earlier: earlier + step, later }, Pair { earlier, later: later + step }] {
        if not (0 <= next.earlier < next.later < samples.size) { continue }
        apart = samples[next.earlier].distance_to(samples[next.later])
        if apart <= F64(grid.pitch) or all_cuts.has(next) { pairs.add(next) }
      }
    }

    at += 1
  }

  pairs
}

// Whether the two walkers have met, so that the loop is only a sliver, or one is at an end of the
// stroke that has hardly got past the other strand.
fn is_shut(pair: Pair, samples: [Point], grid: Grid) -> Bool {
  Pair { earlier, later } = pair
  is_at_an_end = earlier == 0 or later == samples.size - 1
  later == earlier + 1
    or (is_at_an_end and samples[earlier].distance_to(samples[later]) < F64(grid.pitch / 2))
}

fn is_large(dabs: [Dab], grid: Grid) -> Bool {
  across = max(spread(dabs.map(dab => dab.point.x)), spread(dabs.map(dab => dab.point.y)))
  F64(across) >= least_cells_across * F64(grid.pitch)
}

fn spread(numbers: [Int]) -> Int { (numbers.max() else 0) - (numbers.min() else 0) }

// Whether one of a track's bridges is at this loop's crossing.
pub fn Loop.shows_in(self, bridges: [(Stop, Stop)]) -> Bool {
  bridges.any(((first, second)) => @crossing.any(pair => {
    max((first.sample - pair.earlier).abs(), (second.sample - pair.later).abs()) <= bridge_samples
  }))
}
