// A stroke that's still being drawn.
import ./grid { Grid }
import ./stroke { Point }

// The pen holds enough ink to pass through every cell of the finest grid.
const ink = F64(Grid.fiendish.columns * Grid.fiendish.rows * Grid.fiendish.pitch)

const least_move = 3.0

// A tap stays within this distance of where it began.
pub const tap_reach = 40.0

// `pointer` is the finger or mouse that holds the pen. The stroke `is_cut_short` if the pen has
// moved on since its ink ran out.
pub type Pen {
  pub readonly pointer: Int,
  pub readonly points: List<Point>,
  pub readonly is_cut_short: Bool = false,
  length: F64,
}

pub fn Pen.new(pointer: Int, start: Point) -> Pen { Pen { pointer, points: [start], length: 0.0 } }

pub fn Pen.move_to(edit self, point: Point) {
  distance = point.distance_to(@points[@points.size - 1])
  if distance < least_move { return }
  if @length > ink {
    @is_cut_short = true
    return
  }

  @points.push(point)
  @length += distance
}

// Whether it has stayed so near its start that this is a tap or a resting hand, and not a drawing.
pub fn Pen.is_slip(self) -> Bool {
  @points.all(point => point.distance_to(@points[0]) < tap_reach)
}

test "the ink runs out" {
  var pen = Pen(1, Point { x: 0, y: 0 })
  for i in 1..100 { pen.move_to(Point { x: i % 2 * 960, y: 0 }) }

  expect pen.points.size == 32
}

type Wobble = Int where -14 <= it <= 14

test "a pen that stays in one place has slipped, until it has been somewhere else" (
  wobbles: List<(Wobble, Wobble)>,
) {
  start = Point { x: 480, y: 360 }
  var pen = Pen(1, start)
  for (across, down) in wobbles {
    pen.move_to(Point { x: start.x + across, y: start.y + down })
  }

  expect pen.is_slip()
  pen.move_to(Point { x: 530, y: 360 })
  pen.move_to(start)
  expect not pen.is_slip()
}
