// A doubled arm is a stretch where a stroke goes exactly over itself, so that its two corridors
// have no reason to cross. They may at a junction, which is where one strand joins or leaves
// another. That isn't the same as a meeting. A line that's gone over again from its start meets
// itself all the way, with no junction, and the two sides of a narrow corner have a junction, but
// don't meet.
import ./grid { Cell, Grid }
import ./meetings { bridge_reach }
import ./stroke { Dab, Point, center_of }
import ./touches { DabIndex, touches }

// A strand is a dab and this many on each side of it.
const strand_dabs = 6

// An arm's corridors are within this many cells of its ink.
const cells_from_arm = 2

// The cells along doubled arms that are too far from any junction to have a bridge.
pub fn cells_along(dabs: [Dab], grid: Grid) -> Set<Cell> {
  points = dabs.map(dab => dab.point)

  // A resting hand leaves the same dabs over and over, and one of each will do.
  distinct = Map.of(List.filled_by(dabs.size, i => i), i => (dabs[i], i)).values()
  var index = DabIndex()
  for i in distinct { index.add(i, points[i]) }

  var doubled = Set<Cell>(), near_junctions = Set<Cell>()
  for i in distinct {
    others = index.touching(points[i]).filter(other => (other - i).abs() > strand_dabs)
    if others.any(other => is_junction(points, i, other)) {
      near_junctions.extend(cells_within(bridge_reach(grid), points[i], grid))
    } else if others.size > 0 {
      doubled.extend(cells_within(cells_from_arm * grid.pitch, points[i], grid))
    }
  }

  doubled.difference(near_junctions)
}

// Whether one strand has just joined another that it touches, or is about to leave it. To go on
// past the end of the other isn't to leave it.
fn is_junction(points: [Point], one: Int, other: Int) -> Bool {
  if not (strand_dabs <= other < points.size - strand_dabs) { return false }
  strand = points[other - strand_dabs..other + strand_dabs + 1]
  [one - 1, one + 1].any(
    i => points.get(i) is some(next) and not strand.any(it => touches(it, next))
  )
}

fn cells_within(distance: Int, point: Point, grid: Grid) -> List<Cell> {
  (middle, reach) = (point.cell(grid), distance.ceil_div(grid.pitch))
  var cells = List<Cell>()
  for row in middle.row - reach..=middle.row + reach {
    for column in middle.column - reach..=middle.column + reach {
      cell = Cell { column, row }
      if grid.has(cell) and center_of(cell, grid).distance_to(point) <= F64(distance) {
        cells.push(cell)
      }
    }
  }

  cells
}
