// Where one step between samples cuts across another. lanes.stet counts the plain ones, to judge
// how many bridges a draft should have, and loops.stet looks for a loop at every one.
import ./stroke { Point }

// Two samples, by their places in the stroke.
pub data Pair { earlier: Int, later: Int }

// What to make of a sample that lies exactly on another step's line. With `later_moved`, the later
// strand is moved by a hair, so that strands which touch cut an odd number of times just if they
// cross. With `on_the_right`, that sample counts as being on the step's right, whichever strand
// it's in. That will do where a cut only counts if its strands get well clear of each other.
pub table Ties | hair: F64 {
  later_moved  | 0.001
  on_the_right | 0.0
}

// The pairs of samples for which the step to one cuts across the step to the other.
pub fn among(samples: [Point], ties: Ties) -> List<Pair> {
  hair = ties.hair
  var found = List<Pair>()
  for later in 1..samples.size {
    for earlier in 1..later - 1 {
      if straddles(samples, later, earlier, hair) and straddles(samples, earlier, later, -hair) {
        found.push(Pair { earlier, later })
      }
    }
  }

  found
}

// Whether the step to one sample, once it's moved by `hair`, has an end on each side of the step to
// another.
fn straddles(samples: [Point], one: Int, other: Int, hair: F64) -> Bool {
  (from, to) = (samples[other - 1], samples[other])
  is_left(from, to, samples[one - 1], hair) != is_left(from, to, samples[one], hair)
}

fn is_left(from: Point, to: Point, point: Point, hair: F64) -> Bool {
  (across, down) = (F64(point.x - from.x) + hair, F64(point.y - from.y) + hair / 1000.0)
  F64(to.x - from.x) * down < F64(to.y - from.y) * across
}
