// The loops of a stroke that are large enough for a route to keep their bridges.
import ./grid { Grid }
import ./stroke { Dab, Ink, Point }
import ./track { Stop }

// Two cells, less a little for rounding.
const least_cells_across = 1.9

// A bridge may be this many samples along each strand from the crossing that it stands for.
const bridge_samples = 3

// Two samples, with the earlier one first.
type Pair = (Int, Int)

// The ink crosses itself as it comes to the samples `from` and `to`. `crossing` has all the pairs
// round about there in which the two strands are within a cell of each other.
pub type Loop { pub readonly from: Int, pub readonly to: Int, crossing: Set<Pair> }

pub fn loops(ink: Ink, grid: Grid) -> List<Loop> {
  cuts = cuts_in(ink.samples)
  var found = List<Loop>(), seen = Set<Pair>()
  for cut in cuts {
    if seen.has(cut) { continue }
    crossing = pairs_around(cut, cuts, ink.samples, grid)
    seen.add_all(crossing)

    // Strands that cross and cross back, without getting clear of each other, have only grazed.
    if crossing.count(pair => cuts.has(pair)) % 2 == 0 { continue }
    if crossing.any(pair => is_shut(pair, ink.samples, grid)) { continue }
    if is_large(ink.dabs.filter(dab => cut.0 - 1 <= dab.sample < cut.1), grid) {
      found.push(Loop { from: cut.0, to: cut.1, crossing })
    }
  }

  found
}

// The pairs of samples whose steps cut across each other.
fn cuts_in(samples: [Point]) -> Set<Pair> {
  var cuts = Set<Pair>()
  for later in 1..samples.size {
    for earlier in 1..later - 1 {
      if straddles(samples, later, earlier) and straddles(samples, earlier, later) {
        cuts.add((earlier, later))
      }
    }
  }

  cuts
}

// Whether the step to one sample has an end on each side of the step to another. The later of the
// two is moved by a hair, so that strands which touch are still counted as crossing or not.
fn straddles(samples: [Point], one: Int, other: Int) -> Bool {
  hair = if one > other { 0.001 } else { -0.001 }
  (from, to) = (samples[other - 1], samples[other])
  is_left(from, to, samples[one - 1], hair) != is_left(from, to, samples[one], hair)
}

fn is_left(from: Point, to: Point, point: Point, hair: F64) -> Bool {
  (across, down) = (F64(point.x - from.x) + hair, F64(point.y - from.y) + hair / 1000.0)
  F64(to.x - from.x) * down < F64(to.y - from.y) * across
}

// The pairs that two walkers could get to from `start`, while they stay within a cell. A cut always
// counts, so that no pair is in two crossings, and none is walked to twice.
fn pairs_around(start: Pair, cuts: Set<Pair>, samples: [Point], grid: Grid) -> Set<Pair> {
  var pairs = Set.of([start]), at = 0
  while at < pairs.size {
    (earlier, later) = pairs.key_at(at)
    for step in [-1, 1] {
      for (one, other) in [(earlier + step, later), (earlier, later + step)] {
        if not (0 <= one < other < samples.size) { continue }
        if samples[one].distance_to(samples[other]) <= F64(grid.pitch) or cuts.has((one, other)) {
          pairs.add((one, other))
        }
      }
    }

    at += 1
  }

  pairs
}

// Whether the two walkers have met, so that the loop is only a sliver, or one is at an end of the
// stroke that has hardly got past the other strand.
fn is_shut(pair: Pair, samples: [Point], grid: Grid) -> Bool {
  (earlier, later) = pair
  is_at_an_end = earlier == 0 or later == samples.size - 1
  later == earlier + 1
    or (is_at_an_end and samples[earlier].distance_to(samples[later]) < F64(grid.pitch / 2))
}

fn is_large(dabs: [Dab], grid: Grid) -> Bool {
  across = max(spread(dabs.map(dab => dab.point.x)), spread(dabs.map(dab => dab.point.y)))
  F64(across) >= least_cells_across * F64(grid.pitch)
}

fn spread(numbers: [Int]) -> Int { (numbers.max() else 0) - (numbers.min() else 0) }

// Whether one of a track's bridges is at this loop's crossing.
pub fn Loop.shows_in(self, bridges: [(Stop, Stop)]) -> Bool {
  bridges.any(((first, second)) => @crossing.any(((earlier, later)) => {
    max((first.sample - earlier).abs(), (second.sample - later).abs()) <= bridge_samples
  }))
}
