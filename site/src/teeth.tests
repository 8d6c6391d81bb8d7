import ./fit { fit }
import ./grid { Grid }
import ./lines { centers_of, stroke_through }
import ./stroke { Point }

// How many times some places rise and fall by `rise`, where up is turned by `angle`.
fn peaks(places: [Point], rise: F64, angle: F64 = 0.0) -> Int {
  heights = places.map(it => F64(it.x) * angle.sin() - F64(it.y) * angle.cos())
  var turns = 0, extreme = heights[0]
  for height in heights {
    way = if turns % 2 == 0 { 1.0 } else { -1.0 }
    if way * (height - extreme) >= rise { turns += 1 }
    if way * (height - extreme) >= rise or way * (height - extreme) < 0.0 { extreme = height }
  }

  turns / 2
}

fn route(points: [Point], grid: Grid) -> List<Point> {
  :fitted(line) = fit(points, grid) else panic("it didn't fit")
  centers_of(line, grid)
}

test "a crown has its five points on every grid" {
  grid = Grid.all[each(0..4)]
  points = List.filled_by(9, i => (210 + 60 * i, 270 + i % 2 * 120))
  crown = stroke_through([(210, 570)] + points + [(690, 570), (270, 570)])
  expect peaks(route(crown, grid), F64(grid.pitch)) == 5
}

test "a zigzag that's two cells high has its four teeth" {
  zigzag = stroke_through(List.filled_by(9, i => (210 + 40 * i, 340 - i % 2 * 80)))
  expect peaks(route(zigzag, :classic), 40.0) == 4
}

test "a level line that trembles by 8 units is one straight corridor" {
  (grid, y) = (Grid.all[each(0..4)], each(300, 340))
  line = stroke_through(List.filled_by(60, i => (180 + 10 * i, y + i % 2 * 8)))
  expect Set.of(route(line, grid).map(it => it.y)).size == 1
}
