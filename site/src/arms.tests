import ./grid { Grid }
import ./lines { bridges, stroke_through }
import ./stroke { Point }

fn strays(points: [Point], meeting: Point, grid: Grid) -> List<Point> {
  bridges(points, grid).filter(it => it.distance_to(meeting) > F64(3 * grid.pitch))
}

test "a one-stroke X fits every grid, with no bridge out along its arms" {
  letter = stroke_through([(200, 160), (760, 560), (480, 360), (760, 160), (200, 560)])
  expect strays(letter, Point { x: 480, y: 360 }, Grid.all[each(0..4)]).is_empty()
}

test "a one-stroke Y fits every grid, with no bridge far from its fork" {
  letter = stroke_through([(250, 80), (480, 350), (720, 80), (480, 350), (480, 660)])
  expect strays(letter, Point { x: 480, y: 350 }, Grid.all[each(0..4)]).is_empty()
}
