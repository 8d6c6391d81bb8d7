// Lines for the tests to share.
import ./fit { fit }
import ./grid { Cell, Grid, Heading, Line }
import ./stroke { Point, center_of }

// Each letter of `headings` is one step: n, e, s or w.
pub fn line_from(column: Int, row: Int, headings: Str) -> Line {
  Line {
    start: Cell { column, row },
    headings: headings.bytes.map(
      letter => Heading.all.first_where(it => it.name[0] == letter) else panic("not a heading")
    ),
  }
}

// The fewest steps from a line to each cell, with none from its end. The end itself is left out.
pub fn flooded(grid: Grid, line: Line) -> Map<Cell, Int> {
  var front = [line.start] + line.moves().map(move => move.to)
  end = front.pop()
  var found = Map.of(front, cell => (cell, 0))
  while not front.is_empty() {
    for cell in replace(edit front, []) {
      for next in Heading.all.map(heading => cell.next(heading)) {
        if not grid.has(next) or next == end or found.has(next) { continue }
        found[next] = found[cell] + 1
        front.push(next)
      }
    }
  }

  found
}

pub fn stroke_through(corners: [(Int, Int)]) -> List<Point> {
  corners.map(((x, y)) => Point { x, y })
}

// A real pointer reports places all along the way, which are rounded.
pub fn dense(corners: [Point]) -> List<Point> {
  var points = corners[..1].list()
  for i in 1..corners.size {
    points.append(stroke.between(corners[i - 1], corners[i], 7.0))
  }

  points
}

pub type Degrees = Int where 0 <= it < 360

// How far a shape is moved, which is enough to try every place within the largest cell.
pub type Offset = Int where 0 <= it < 60

// A shape, turned about a place on the sheet, which is its middle unless another is given.
pub fn turned(corners: [(F64, F64)], angle: F64, about: (Int, Int) = (480, 360)) -> List<Point> {
  corners.map(
    ((x, y)) => Point.near(
      F64(about.0) + x * angle.cos() - y * angle.sin(),
      F64(about.1) + x * angle.sin() + y * angle.cos(),
    )
  )
}

// The middles of the cells that a line passes through, in order.
pub fn centers_of(line: Line, grid: Grid) -> List<Point> {
  ([line.start] + line.moves().map(move => move.to)).map(cell => center_of(cell, grid))
}

pub fn bridges(points: [Point], grid: Grid) -> List<Point> {
  :fitted(line) = fit(points, grid) else panic("it didn't fit")
  bridges_in(line, grid)
}

pub fn bridges_in(line: Line, grid: Grid) -> List<Point> {
  centers = centers_of(line, grid)
  Set.of(centers.filter(center => centers.count(it => it == center) > 1)).keys()
}

// A long line with a scribble in the middle, round (480, 340).
pub fn scribbled() -> List<Point> {
  scribble = List.filled_by(8, i => (450 + 8 * i, if i % 2 == 0 { 260 } else { 420 }))
  stroke_through([(100, 340)] + scribble + [(860, 340)])
}

// How far a route gets from its stroke, if both are followed in order from end to end.
pub fn cells_astray(route: [Point], points: [Point], pitch: Int) -> F64 {
  leash(filled_in(moved_in(points, pitch)), filled_in(route)) / F64(pitch)
}

pub fn cells_from_ink(place: Point, points: [Point], pitch: Int) -> F64 {
  var nearest = F64.infinity()
  for (x, y) in filled_in(moved_in(points, pitch)) {
    nearest = min(nearest, (x - F64(place.x)).hypot(y - F64(place.y)))
  }

  nearest / F64(pitch)
}

// No corridor can be nearer to the sheet's edge than half a cell.
fn moved_in(points: [Point], pitch: Int) -> List<Point> {
  half = pitch / 2
  points.map(it => Point { x: it.x.clamp(half, 960 - half), y: it.y.clamp(half, 720 - half) })
}

type Position = (F64, F64)

// The shortest leash that lets two walkers each go along their own list, without turning back.
fn leash(ones: [Position], others: [Position]) -> F64 {
  var best = List.filled(others.size, F64.infinity())
  best[0] = 0.0
  for (x, y) in ones {
    for j, other in others {
      (across, down) = (other.0 - x, other.1 - y)
      best[j] = max(across * across + down * down, min(best[j], best[max(j - 1, 0)]))
    }
  }

  best[others.size - 1].sqrt()
}

// Positions along a stroke, under 8 units apart.
fn filled_in(points: [Point]) -> List<Position> {
  var all: List<Position> = [(F64(points[0].x), F64(points[0].y))]
  for point in points[1..] {
    (x, y) = all[all.size - 1]
    (across, down) = (F64(point.x) - x, F64(point.y) - y)
    count = (across.hypot(down) / 8.0).to_int_clamped() + 1
    for i in 1..=count {
      share = F64(i) / F64(count)
      all.push((x + share * across, y + share * down))
    }
  }

  all
}
