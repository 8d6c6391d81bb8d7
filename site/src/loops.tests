import ./fit { fit }
import ./grid { Grid }
import ./lines { Degrees, Offset, bridges, stroke_through, turned }

test "a loop that's two cells across keeps its bridge" {
  delta = stroke_through([(440, 420), (540, 260), (460, 260), (560, 420)])
  expect bridges(delta, :classic).size == 1
}

type Curl = round | square | triangle | ribbon

// A line with a loop in it that's two cells wide and two high, in cells.
fn Curl.corners(self) -> List<(F64, F64)> {
  match self {
    :round => {
      circle = List.filled_by(41, i => F64(9 * i).to_radians())
      [(-3.0, 0.0)] + circle.map(it => (it.sin(), 1.0 - it.cos())) + [(3.0, 0.0)]
    }
    :square => [(-1.5, 0.0), (2.0, 0.0), (2.0, 2.0), (0.0, 2.0), (0.0, -1.5)]
    :triangle => [(-1.5, 0.0), (2.0, 0.0), (0.0, 2.0), (0.0, -1.5)]
    :ribbon => [(-1.0, -2.0), (1.0, 2.0), (-1.0, 2.0), (1.0, -2.0)]
  }
}

test "a loop that's two cells across keeps its bridge or is marked, however it lies" (
  curl: Curl,
  degrees: Degrees,
  across: Offset,
  down: Offset,
  grid: Grid,
) {
  set_time_limit(120s)
  corners = curl.corners().map(((x, y)) => (x * F64(grid.pitch), y * F64(grid.pitch)))
  points = turned(corners, F64(degrees).to_radians(), about: (450 + across, 330 + down))
  expect fit(points, grid) is :crowded(_, _) or bridges(points, grid).size >= 1
}

test "a square loop that's two cells across has room for its bridge at any slant" {
  set_time_limit(120s)
  grid = Grid.all[each(0..4)]
  corners = Curl.square.corners().map(((x, y)) => (x * F64(grid.pitch), y * F64(grid.pitch)))
  for degrees in 0..360 by 7 {
    expect bridges(turned(corners, F64(degrees).to_radians()), grid).size == 1
  }
}
