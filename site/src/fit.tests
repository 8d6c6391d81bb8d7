import ./growth { Growth }
import ./hands { Figure, Hand }
import ./lines {
  bridges, cells_astray, cells_from_ink, centers_of, line_from, scribbled, stroke_through, turned,
}
import ./maze { Maze }
import ./stroke { center_of }

test "a stroke along the middles of cells is fitted exactly" {
  points = stroke_through([(100, 100), (260, 100), (260, 220), (180, 220), (180, 20)])
  expect fit(points, :classic) == :fitted(line_from(2, 2, "eeeessswwnnnnn"))
}

test "a tremor is smoothed away" {
  points = List.filled_by(81, i => Point { x: 100 + 2 * i, y: 96 + i % 2 * 8 })
  expect fit(points, :classic) == :fitted(line_from(2, 2, "eeee"))
}

test "a crossing gets one bridge beside it, at any angle" {
  (grid, angle) = (each(Grid.gentle, Grid.tricky), F64(each(0..12) * 15).to_radians())
  points = turned([(-200.0, 0.0), (200.0, 0.0), (200.0, 200.0), (-200.0, -200.0)], angle)
  found = bridges(points, grid)
  expect found.size == 1
  expect found[0].distance_to(Point { x: 480, y: 360 }) <= 2.0 * F64(grid.pitch)
}

test "diagonals get their bridge wherever in a cell they cross, even at its corner" {
  (x, y) = (480 + 5 * each(0..8), 360 + 5 * each(0..8))
  bow = stroke_through([
    (x - 200, y + 200),
    (x + 200, y - 200),
    (x + 200, y + 200),
    (x - 200, y - 200),
  ])
  expect bridges(bow, :classic).size == 1
}

test "a line that's gone over twice becomes two corridors" {
  expect bridges(stroke_through([(100, 100), (500, 100), (100, 100)]), :classic).is_empty()
}

test "a Y whose arm is gone over twice isn't braided" {
  letter = stroke_through([(250, 80), (480, 350), (720, 80), (480, 350), (480, 660)])
  expect bridges(letter, :fiendish).size == 0
}

test "a slanting line that's gone over twice isn't crowded on an empty sheet" {
  expect fit(stroke_through([(220, 150), (740, 300), (220, 150)]), :classic) is :fitted(_)
}

test "strands that run together but don't cross get no ring and no bridge, at any slant" {
  set_time_limit(120s)
  (grid, gap) = (Grid.all[each(0..4)], each(0.0, 10.0, 30.0, 60.0))
  for degrees in 0..360 by 11 {
    angle = F64(degrees).to_radians()
    hairpin = [(-280.0, gap / 2.0), (280.0, 0.0), (-280.0, -gap / 2.0)]
    expect bridges(turned(hairpin, angle), grid).size == 0
  }
}

test "thin loops keep their bridges, though their strands run together" {
  loops = List.filled_by(201, i => {
    angle = (5.4 * F64(i)).to_radians()
    Point.near(200.0 + 2.5 * F64(i) + 52.0 * angle.sin(), 360.0 + 150.0 * angle.cos())
  })

  expect bridges(loops, :classic).size == 3
}

test "a scribble is marked, and the rest of its line isn't" {
  :crowded(cells, _) = fit(scribbled(), :classic) else panic("it fitted")
  expect cells.size > 0 and cells.all(cell => 9 <= cell.column <= 14 and 5 <= cell.row <= 11)
}

test "a knot that's small enough to step over is marked all the same" {
  knot =
    List.filled_by(40, i => Point.near(500.0 + 20.0 * F64(i).cos(), 340.0 + 20.0 * F64(i).sin()))
  points = stroke_through([(100, 340)]) + knot + stroke_through([(860, 340)])
  :crowded(cells, _) = fit(points, :classic) else panic("it fitted")
  expect cells.has(Cell { column: 12, row: 8 })
}

test "a scribble over the whole sheet is crowded, and no grid is offered for it" {
  points = List.filled_by(60, i => Point { x: i * 577 % 900, y: i * i * 131 % 700 })
  :crowded(_, roomier) = fit(points, :gentle) else panic("it fitted")
  expect roomier is none
}

test "nothing, a dot and a dash are too short" {
  expect fit([], :classic) == :too_short
  expect fit(stroke_through([(960, 720)]), :classic) == :too_short
  expect fit(stroke_through([(100, 100), (180, 100)]), :classic) == :too_short
  expect fit(stroke_through([(100, 100), (220, 100)]), :classic) is :fitted(_)
}

// Expects a stroke to get a maze whose route follows it, or else a mark that's on its ink. Any grid
// that's offered has to fit it.
fn expect_a_maze_or_a_mark(points: [Point], grid: Grid, found: Fit) {
  match found {
    :fitted(line) => {
      expect Maze.around(grid, line, Growth {}) is not none
      expect cells_astray(centers_of(line, grid), points, grid.pitch) <= 2.0
    }
    :crowded(cells, roomier) => {
      if roomier is some(finer) { expect fit(points, finer) is :fitted(_) }
      expect cells.size > 0
      for cell in cells {
        expect cells_from_ink(center_of(cell, grid), points, grid.pitch) <= 2.0
      }
    }
    // Two steps can't follow ink that's more than two cells beyond each of their ends.
    :too_short => expect points.all(it => it.distance_to(points[0]) <= F64(6 * grid.pitch))
  }
}

type Corners = List<(u8, u8)> where it.size <= 7

test "whatever is fitted can be a route, and follows its stroke in order" (
  corners: Corners,
  grid: Grid,
) {
  set_time_limit(120s)
  points = corners.map(((x, y)) => Point { x: Int(x) * 960 / 255, y: Int(y) * 720 / 255 })
  expect_a_maze_or_a_mark(points, grid, fit(points, grid))
}

test "a stroke that's curved, shaky or closed gets a maze that follows it, or a mark" (
  hand: Hand,
  grid: Grid,
) {
  set_time_limit(120s)
  expect_a_maze_or_a_mark(hand.stroke(), grid, fit(hand.stroke(), grid))
}

type Steps = Int where 0 <= it <= 30_000

test "wherever the budget runs out, there's still a maze that follows the stroke, or a mark" (
  hand: Hand,
  grid: Grid,
  left: Steps,
) {
  set_time_limit(120s)
  var nearly_spent = Budget()
  nearly_spent.spend(budget.most_steps - left)
  found = fit(hand.stroke(), grid, allowed: nearly_spent)
  expect_a_maze_or_a_mark(hand.stroke(), grid, found)
}

test "a roomy figure isn't called crowded, and has a bridge just where it crosses itself" {
  set_time_limit(120s)
  (figure, crossings) = each((Figure.oval, 0), (Figure.spiral, 0), (Figure.eight, 1))
  grid = Grid.all[each(0..4)]
  for tremor in 0..=8 {
    expect bridges(Hand { figure, tremor, seed: u16(tremor) }.stroke(), grid).size == crossings
  }
}
