// Where a stroke goes back exactly over itself, its two corridors have no reason to cross.
import ./grid { Cell, Grid }
import ./meetings { bridge_reach, touch }
import ./stroke { Dab, Point, center_of }

// A strand is a dab and this many on each side of it.
const strand_dabs = 6

// An arm's corridors are within this many cells of its ink.
const cells_from_arm = 2

// The cells along doubled arms that are too far from any meeting of strands to have a bridge.
pub fn cells_along(dabs: [Dab], grid: Grid) -> Set<Cell> {
  points = dabs.map(dab => dab.point)

  // A resting hand leaves the same dabs over and over, and one of each will do.
  distinct = Map.of(List.filled_by(dabs.size, i => i), i => (dabs[i], i)).values()
  var squares = Map<(Int, Int), List<Int>>()
  for i in distinct {
    squares.get_or_insert((points[i].x / touch, points[i].y / touch), []).push(i)
  }

  var doubled = Set<Cell>(), met = Set<Cell>()
  for i in distinct {
    others = around(points[i], squares)
      .filter(other => (other - i).abs() > strand_dabs and touches(points[i], points[other]))
    if others.any(other => parts_from(points, i, other)) {
      met.extend(cells_within(bridge_reach(grid), points[i], grid))
    } else if others.size > 0 {
      doubled.extend(cells_within(cells_from_arm * grid.pitch, points[i], grid))
    }
  }

  doubled.difference(met)
}

// What's in a point's own square, and in the eight round that.
fn around(point: Point, squares: Map<(Int, Int), List<Int>>) -> List<Int> {
  var found = List<Int>()
  for i in 0..9 {
    square = (point.x / touch + i % 3 - 1, point.y / touch + i / 3 - 1)
    found.extend(squares.get(square) else continue)
  }

  found
}

fn touches(one: Point, other: Point) -> Bool { one.is_within(touch, other) }

// Whether one strand has just joined another that it touches, or is about to leave it. To go on
// past the end of the other isn't to leave it.
fn parts_from(points: [Point], one: Int, other: Int) -> Bool {
  if not (strand_dabs <= other < points.size - strand_dabs) { return false }
  strand = points[other - strand_dabs..other + strand_dabs + 1]
  [one - 1, one + 1].any(
    i => points.get(i) is some(next) and not strand.any(it => touches(it, next))
  )
}

fn cells_within(distance: Int, point: Point, grid: Grid) -> List<Cell> {
  (middle, reach) = (point.cell(grid), distance.ceil_div(grid.pitch))
  var cells = List<Cell>()
  for row in middle.row - reach..=middle.row + reach {
    for column in middle.column - reach..=middle.column + reach {
      cell = Cell { column, row }
      if grid.has(cell) and center_of(cell, grid).distance_to(point) <= F64(distance) {
        cells.push(cell)
      }
    }
  }

  cells
}
