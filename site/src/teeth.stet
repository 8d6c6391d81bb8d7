// The points of a stroke, and the teeth of its zigzags, that are high enough for a route to show.
import ./grid { Grid }
import ./stroke { Dab }
import ./track { Stop }

// Teeth are looked for in directions that are this far apart.
const degrees_apart = 5

// Two cells and one cell, less a little, since a tooth may face between two of those directions.
const least_height = 1.9
const least_rise = 0.98

// A sharp tip may be trimmed, so a taller tooth's feet can be this many samples further down it.
const foot_samples = 3

// Toward `degrees`, the ink rises from the sample `from` to `tip`, and has fallen again by `to`.
// `steepness` is the share of its length that's height.
pub data Tooth { degrees: Int, from: Int, tip: Int, to: Int, steepness: F64 }

pub fn teeth(dabs: [Dab], grid: Grid) -> List<Tooth> {
  var found = List<Tooth>()
  for degrees in 0..360 by degrees_apart {
    (across, down) = direction(F64(degrees))
    heights = dabs.map(it => (across * F64(it.point.x) + down * F64(it.point.y)) / F64(grid.pitch))
    for tip in tips(heights) { found.push(tooth_at(tip, degrees, dabs, heights, grid)) }
  }

  // One point stands out in many directions, and it faces the one in which it's steepest.
  found.sort_with((one, other) => one.steepness > other.steepness)
  var kept = List<Tooth>()
  for tooth in found {
    if not kept.any(steeper => tooth.takes_in(steeper)) { kept.push(tooth) }
  }

  kept
}

fn direction(degrees: F64) -> (F64, F64) {
  (degrees.to_radians().cos(), degrees.to_radians().sin())
}

// Whether the other's tip is on this tooth, and it faces less than a right angle away.
fn Tooth.takes_in(self, other: Tooth) -> Bool {
  apart = (@degrees - other.degrees).abs()
  @from <= other.tip <= @to and min(apart, 360 - apart) < 85
}

// The highest place between each rise and the next fall, of those that are high enough to count.
fn tips(heights: [F64]) -> List<Int> {
  var found = List<Int>(), lowest = F64.infinity(), highest: Int? = none
  for i, height in heights {
    if highest is some(tip) {
      if height > heights[tip] { highest = i }
      if heights[tip] - height >= least_height {
        found.push(tip)
        (lowest, highest) = (height, none)
      }
    } else {
      lowest = min(lowest, height)
      if height - lowest >= least_height { highest = i }
    }
  }

  found
}

fn tooth_at(tip: Int, degrees: Int, dabs: [Dab], heights: [F64], grid: Grid) -> Tooth {
  var before = tip, after = tip
  while heights[tip] - heights[before] < least_height { before -= 1 }
  while heights[tip] - heights[after] < least_height { after += 1 }
  cells_long = F64(after - before) * stroke.dab_gap / F64(grid.pitch)
  Tooth {
    degrees,
    from: foot(before, -1, dabs, heights),
    tip: dabs[tip].sample,
    to: foot(after, 1, dabs, heights) + 1,
    steepness: (2.0 * heights[tip] - heights[before] - heights[after]) / cells_long,
  }
}

// The sample of the lowest dab that's a little way on from `start`, going by `step`.
fn foot(start: Int, step: Int, dabs: [Dab], heights: [F64]) -> Int {
  var at = start, lowest = start
  while dabs.get(at) is some(dab) and (dab.sample - dabs[start].sample).abs() <= foot_samples {
    if heights[at] < heights[lowest] { lowest = at }
    at += step
  }

  dabs[lowest].sample
}

// Whether a track rises by a cell and falls by a cell, while the pen goes over this tooth. It's
// looked at from a little to each side too, or a slanting corridor's jogs could pass for a tooth.
pub fn Tooth.shows_in(self, stops: [Stop]) -> Bool {
  stretch = track.during(stops, @from, @to)
  tilt = @steepness * F64(degrees_apart)
  [-tilt, 0.0, tilt].all(turn => rises_and_falls(stretch, F64(@degrees) + turn))
}

fn rises_and_falls(stops: [Stop], degrees: F64) -> Bool {
  (across, down) = direction(degrees)
  var lowest = F64.infinity(), highest = -F64.infinity()
  for stop in stops {
    height = across * F64(stop.cell.column) + down * F64(stop.cell.row)
    lowest = min(lowest, height)
    if height - lowest >= least_rise { highest = max(highest, height) }
    if highest - height >= least_rise { return true }
  }

  false
}
