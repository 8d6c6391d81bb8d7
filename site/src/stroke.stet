// A stroke is the list of points that the pen passed through, in the sheet's units.
import json { Json }
import ./grid { Cell, Grid, sheet_height, sheet_width }

pub data Point { x: Int, y: Int } where 0 <= x <= sheet_width and 0 <= y <= sheet_height
Point is Json

// The point of the sheet that's nearest to a position, which may be outside it.
pub fn Point.near(x: F64, y: F64) -> Point {
  Point {
    x: x.round().to_int_clamped(0, sheet_width),
    y: y.round().to_int_clamped(0, sheet_height),
  }
}

pub fn Point.squared_distance_to(self, other: Point) -> Int {
  (across, down) = (other.x - @x, other.y - @y)
  across * across + down * down
}

pub fn Point.distance_to(self, other: Point) -> F64 { F64(@squared_distance_to(other)).sqrt() }

pub fn Point.is_within(self, distance: Int, other: Point) -> Bool {
  @squared_distance_to(other) <= distance * distance
}

pub fn Point.cell(self, grid: Grid) -> Cell {
  Cell { column: min(@x / grid.pitch, grid.columns - 1), row: min(@y / grid.pitch, grid.rows - 1) }
}

pub fn center_of(cell: Cell, grid: Grid) -> Point {
  require grid.has(cell)

  Point { x: cell.column * grid.pitch + grid.pitch / 2, y: cell.row * grid.pitch + grid.pitch / 2 }
}

// Points on the straight way between two, at most `gap` apart. They end with `to`, and omit `from`.
pub fn between(from: Point, to: Point, gap: F64) -> List<Point> {
  count = (from.distance_to(to) / gap).ceil().to_int_clamped(1, sheet_width + sheet_height)
  List.filled_by(count, i => {
    share = F64(i + 1) / F64(count)
    Point.near(F64(from.x) + share * F64(to.x - from.x), F64(from.y) + share * F64(to.y - from.y))
  })
}

// A stroke as the fitter sees it. A route follows its `samples`, which are half a cell apart as the
// crow flies, so that neither the pen's speed nor a tremor matters. None is nearer to the sheet's
// edge than the middle of a cell is. Samples cut corners, so details are measured on its `dabs`.
pub data Ink { samples: List<Point>, dabs: List<Dab> }

// A point of the stroke just as it was drawn, and the last sample that the pen had passed by then.
pub data Dab { point: Point, sample: Int }

pub const dab_gap = 2.0

pub fn ink(stroke: [Point], grid: Grid) -> Ink {
  half = grid.pitch / 2
  inside = stroke.map(point => Point {
    x: point.x.clamp(half, sheet_width - half),
    y: point.y.clamp(half, sheet_height - half),
  })

  start = stroke.first() else return Ink { samples: [], dabs: [] }
  var samples: List<Point> = [inside[0]], dabs: List<Dab> = [Dab { point: start, sample: 0 }]
  for i in 1..inside.size {
    var passed = List<Int>()
    for point in between(inside[i - 1], inside[i], 1.0) {
      if point.distance_to(samples[samples.size - 1]) >= F64(half) { samples.push(point) }
      passed.push(samples.size - 1)
    }

    drawn = between(stroke[i - 1], stroke[i], dab_gap)
    for at, point in drawn {
      dabs.push(Dab { point, sample: passed[((at + 1) * passed.size - 1) / drawn.size] })
    }
  }

  samples.push(inside[inside.size - 1])
  Ink { samples, dabs }
}
