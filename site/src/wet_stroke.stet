// A stroke that's still being drawn. "The pen" is whatever draws it, be that a mouse, a finger or a
// stylus.
import ./grid { Grid }
import ./stroke { Point }

// The pen holds enough ink to pass through every cell of the finest grid.
const ink = F64(Grid.fiendish.columns * Grid.fiendish.rows * Grid.fiendish.pitch)

const least_move = 3.0

// A tap stays within this distance of where it began.
pub const tap_reach = 40.0

// The stroke `is_cut_short` if the pen has moved on since its ink ran out.
pub type WetStroke {
  pub readonly points: List<Point>,
  pub readonly is_cut_short: Bool = false,
  length: F64,
}

pub fn WetStroke.new(start: Point) -> WetStroke { WetStroke { points: [start], length: 0.0 } }

pub fn WetStroke.move_to(edit self, point: Point) {
  distance = point.distance_to(@points[@points.size - 1])
  if distance < least_move { return }
  if @length > ink {
    @is_cut_short = true
    return
  }

  @points.push(point)
  @length += distance
}

// Whether it has stayed so near its start that this is a tap or a resting hand, and not a drawing.
pub fn WetStroke.is_slip(self) -> Bool {
  @points.all(point => point.distance_to(@points[0]) < tap_reach)
}

test "the ink runs out" {
  var wet = WetStroke(Point { x: 0, y: 0 })
  for i in 1..100 { wet.move_to(Point { x: i % 2 * 960, y: 0 }) }

  expect wet.points.size == 32
}

type Wobble = Int where -14 <= it <= 14

test "a stroke that stays in one place has slipped, until it has been somewhere else" (
  wobbles: List<(Wobble, Wobble)>,
) {
  start = Point { x: 480, y: 360 }
  var wet = WetStroke(start)
  for (across, down) in wobbles {
    wet.move_to(Point { x: start.x + across, y: start.y + down })
  }

  expect wet.is_slip()
  wet.move_to(Point { x: 530, y: 360 })
  wet.move_to(start)
  expect not wet.is_slip()
}
