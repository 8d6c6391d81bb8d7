// A stroke is the list of points that the pen passed through, in the sheet's units.
import json { Json }
import ./grid { Cell, Grid, sheet_height, sheet_width }

pub data Point { x: Int, y: Int } where 0 <= x <= sheet_width and 0 <= y <= sheet_height
Point is Json

// The point of the sheet that's nearest to a position, which may be outside it.
pub fn Point.near(x: F64, y: F64) -> Point {
  Point {
    x: x.round().to_int_clamped(0, sheet_width),
    y: y.round().to_int_clamped(0, sheet_height),
  }
}

pub fn Point.squared_distance_to(self, other: Point) -> Int {
  (across, down) = (other.x - @x, other.y - @y)
  across * across + down * down
}

pub fn Point.distance_to(self, other: Point) -> F64 { F64(@squared_distance_to(other)).sqrt() }

pub fn Point.cell(self, grid: Grid) -> Cell {
  Cell { column: min(@x / grid.pitch, grid.columns - 1), row: min(@y / grid.pitch, grid.rows - 1) }
}

pub fn center_of(cell: Cell, grid: Grid) -> Point {
  require grid.has(cell)

  Point { x: cell.column * grid.pitch + grid.pitch / 2, y: cell.row * grid.pitch + grid.pitch / 2 }
}

// Points on the straight way between two, at most `gap` apart. They end with `to`, and omit `from`.
pub fn between(from: Point, to: Point, gap: F64) -> List<Point> {
  count = (from.distance_to(to) / gap).ceil().to_int_clamped(1, sheet_width + sheet_height)
  List.filled_by(count, i => {
    share = F64(i + 1) / F64(count)
    Point.near(F64(from.x) + share * F64(to.x - from.x), F64(from.y) + share * F64(to.y - from.y))
  })
}

// Points along the stroke that are half a cell apart as the crow flies, so that neither the pen's
// speed nor a tremor matters. None is nearer to the sheet's edge than the middle of a cell is.
pub fn samples(stroke: [Point], grid: Grid) -> List<Point> {
  half = grid.pitch / 2
  inside = stroke.map(point => Point {
    x: point.x.clamp(half, sheet_width - half),
    y: point.y.clamp(half, sheet_height - half),
  })

  var kept: List<Point> = [inside.first() else return []]
  for i in 1..inside.size {
    for point in between(inside[i - 1], inside[i], 1.0) {
      if point.distance_to(kept[kept.size - 1]) >= F64(half) { kept.push(point) }
    }
  }

  kept.push(inside[inside.size - 1])
  kept
}
