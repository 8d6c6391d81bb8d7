import ./fit { fit }
import ./grid { Grid }
import ./lines { Degrees, Offset, bridges, centers_of, stroke_through, turned }
import ./stroke { Point, center_of }

// How many times some places rise and fall by `rise`, where up is turned by `angle`.
fn peaks(places: [Point], rise: F64, angle: F64 = 0.0) -> Int {
  heights = places.map(it => F64(it.x) * angle.sin() - F64(it.y) * angle.cos())
  var turns = 0, extreme = heights[0]
  for height in heights {
    way = if turns % 2 == 0 { 1.0 } else { -1.0 }
    if way * (height - extreme) >= rise { turns += 1 }
    if way * (height - extreme) >= rise or way * (height - extreme) < 0.0 { extreme = height }
  }

  turns / 2
}

fn route(points: [Point], grid: Grid) -> List<Point> {
  :fitted(line) = fit(points, grid) else panic("it didn't fit")
  centers_of(line, grid)
}

test "a crown has its five points on every grid" {
  grid = Grid.all[each(0..4)]
  points = List.filled_by(9, i => (210 + 60 * i, 270 + i % 2 * 120))
  crown = stroke_through([(210, 570)] + points + [(690, 570), (270, 570)])
  expect peaks(route(crown, grid), F64(grid.pitch)) == 5
}

test "a zigzag that's two cells high has its four teeth" {
  zigzag = stroke_through(List.filled_by(9, i => (210 + 40 * i, 340 - i % 2 * 80)))
  expect peaks(route(zigzag, :classic), 40.0) == 4
}

test "a level line that trembles by 8 units is one straight corridor" {
  (grid, y) = (Grid.all[each(0..4)], each(300, 340))
  line = stroke_through(List.filled_by(60, i => (180 + 10 * i, y + i % 2 * 8)))
  expect Set.of(route(line, grid).map(it => it.y)).size == 1
}

// Sizes are in tenths of a cell. A tooth's two sides are each `width` across.
type Height = Int where 20 <= it <= 30
type Width = Int where 0 <= it <= 15
type Count = Int where 1 <= it <= 3

// A row of teeth that face up, with a cell of level line at each end, in the sheet's units.
fn row_of_teeth(count: Int, width: Int, height: Int, grid: Grid) -> List<(F64, F64)> {
  teeth = List.filled_by(2 * count + 1, i => ((i - count) * width, -(i % 2) * height))
  ([(-count * width - 10, 0)] + teeth + [(count * width + 10, 0)]).map(
    ((x, y)) => (F64(x * grid.pitch) / 10.0, F64(y * grid.pitch) / 10.0)
  )
}

// A slanting tooth may be a twentieth of a cell short, since the grid doesn't slant with it.
fn expect_teeth_or_a_mark(points: [Point], count: Int, angle: F64, grid: Grid) {
  match fit(points, grid) {
    :fitted(line) => expect peaks(centers_of(line, grid), 0.95 * F64(grid.pitch), angle) >= count
    :crowded(cells, _) => expect cells.size > 0
    :too_short => panic("it's too short")
  }
}

test "teeth that are two cells high show in the route or are marked, whichever way they face" (
  count: Count,
  width: Width,
  height: Height,
  degrees: Degrees,
  across: Offset,
  down: Offset,
  grid: Grid,
) {
  set_time_limit(120s)
  angle = F64(degrees).to_radians()
  points =
    turned(row_of_teeth(count, width, height, grid), angle, about: (450 + across, 330 + down))
  expect_teeth_or_a_mark(points, count, angle, grid)
}

test "teeth that have room aren't marked, wherever they lie on the grid" {
  set_time_limit(120s)
  (grid, angle) = (Grid.all[each(0..4)], F64(90 * each(0..4)).to_radians())
  for offset in 0..grid.pitch by 3 {
    points =
      turned(row_of_teeth(3, 10, 20, grid), angle, about: (450 + offset, 330 + 7 * offset % 60))
    expect peaks(route(points, grid), 0.99 * F64(grid.pitch), angle) == 3
  }
}

test "a point keeps its height at the sheet's edge, and on top of a box" {
  (x, top) = (460 + 5 * each(0..8), each(0, 10, 200, 210, 220, 230))
  (base, floor) = (top + 80, top + 300)
  sides = [(300, base), (x, base), (x + 5, top), (x + 10, base), (660, base)]
  box = stroke_through([(300, floor)] + sides + [(660, floor)])
  expect peaks(route(box, :classic).filter(it => 360 < it.x < 600), 40.0) == 1
}

test "teeth that can't fit are marked at their tips, and a finer grid is offered" {
  zigzag = stroke_through(List.filled_by(13, i => (210 + 48 * i, 390 - i % 2 * 120)))
  :crowded(cells, roomier) = fit(zigzag, :gentle) else panic("it fitted")
  for tip in zigzag.filter(it => it.y == 270) {
    expect cells.any(cell => center_of(cell, :gentle).distance_to(tip) <= 90.0)
  }

  expect roomier == :classic
}

test "a narrow point that's drawn out to keep it doesn't curl into a loop" {
  set_time_limit(120s)
  grid = Grid.all[each(0..4)]
  for degrees in 0..360 by 7 {
    points = turned(row_of_teeth(1, 2, 22, grid), F64(degrees).to_radians())
    expect bridges(points, grid).is_empty()
  }
}
