import ./fit { fit }
import ./grid { Grid }
import ./lines { Degrees, Offset, bridges, cells_from_ink, dense, stroke_through, turned }
import ./stroke { Point }

fn strays(points: [Point], meeting: Point, grid: Grid) -> List<Point> {
  bridges(points, grid).filter(it => it.distance_to(meeting) > F64(3 * grid.pitch))
}

test "a one-stroke X fits every grid, with no bridge out along its arms" {
  letter = stroke_through([(200, 160), (760, 560), (480, 360), (760, 160), (200, 560)])
  expect strays(letter, Point { x: 480, y: 360 }, Grid.all[each(0..4)]).is_empty()
}

test "a one-stroke Y fits every grid, with no bridge far from its fork" {
  letter = stroke_through([(250, 80), (480, 350), (720, 80), (480, 350), (480, 660)])
  expect strays(letter, Point { x: 480, y: 350 }, Grid.all[each(0..4)]).is_empty()
}

// Each arm after the first has another eighth of the circle, so no two are within 30 degrees.
type Sector = Int where 1 <= it < 8
type Lean = Int where 0 <= it <= 15
type Length = Int where 180 <= it <= 320

// The pen comes in by the first arm, goes out and back along the next ones, and leaves by the last.
fn star_of(arms: [(Int, Length)], middle: Point) -> List<Point> {
  var corners = List<Point>()
  for (degrees, length) in arms {
    arm = [(0.0, 0.0), (F64(length), 0.0)]
    corners.append(turned(arm, F64(degrees).to_radians(), about: (middle.x, middle.y)))
  }

  corners[1..].list()
}

fn expect_no_braids(corners: [Point], is_dense: Bool, grid: Grid) {
  points = if is_dense { dense(corners) } else { corners.list() }
  doubled = corners[1..corners.size - 1]
  expect fit(points, grid) is :crowded(_, _)
    or strays(points, corners[1], grid).all(it => cells_from_ink(it, doubled, grid.pitch) > 1.5)
}

test "doubled arms have bridges only where they meet, in any order and at any slant" (
  arms: [(Sector, Lean, Length); 4],
  slant: Degrees,
  across: Offset,
  down: Offset,
  is_dense: Bool,
  grid: Grid,
) {
  set_time_limit(120s)
  middle = Point { x: 450 + across, y: 330 + down }
  one_each =
    Map.of(arms, ((sector, lean, length)) => (sector, (slant + 45 * sector + lean, length)))
  corners = star_of([(Int(slant), Length(300))] + one_each.values(), middle)
  expect_no_braids(corners, is_dense, grid)
}

test "a narrow fork's strands touch for longer, but its bridges may be no further out" {
  arms: List<(Int, Length)> = [(117, 300), (252, 180), (41, 295), (162, 240), (72, 180)]
  expect_no_braids(star_of(arms, Point { x: 481, y: 330 }), true, :fiendish)
}

test "an X or a Y with plenty of room fits without braids at any slant" {
  set_time_limit(120s)
  (grid, turns) = (Grid.all[each(1..4)], each([0, 100, 230].list(), [0, 180, 110, 290].list()))
  middle = Point { x: 480, y: 360 }
  for slant in 0..180 by 13 {
    expect strays(star_of(turns.map(it => (slant + it, Length(300))), middle), middle, grid)
      .is_empty()
  }
}

test "a line that only goes back over itself has no bridge, wherever it stops" {
  set_time_limit(120s)
  (grid, end) = (Grid.all[each(0..4)], each(-280.0, 0.0))
  for degrees in 0..180 by 7 {
    hairpin = turned([(-280.0, 0.0), (280.0, 0.0), (end, 0.0)], F64(degrees).to_radians())
    expect bridges(hairpin, grid).is_empty()
  }
}
