// Strokes such as a hand draws, for the tests to share: curved, shaky, uneven in speed, and often
// closed.
import random { Rng }
import ./wet_stroke { WetStroke }
import ./stroke { Point }

// An `oval` ends exactly where it began, and an `overshot_oval` goes on past there.
pub type Figure = oval | overshot_oval | eight | curls | spiral | doodle

// How far the hand shakes each way, in the sheet's units.
pub type Tremor = Int where 0 <= it <= 8

pub data Hand { figure: Figure, tremor: Tremor, seed: u16 }

// The figure, at a size, a slant and a place that the seed chooses. It may run off the sheet.
pub fn Hand.stroke(self) -> List<Point> {
  var rng = random.new(@seed)
  (width, height) = (F64(rng.between(180, 340)), F64(rng.between(180, 340)))
  (middle_x, middle_y) = (F64(rng.between(400, 560)), F64(rng.between(320, 400)))
  slant = F64(rng.below(360)).to_radians()
  outline = @figure.outline(edit rng)

  var points = List<Point>(), at = 0
  while outline.get(at) is some((x, y)) {
    (shake_x, shake_y) = (rng.between(-@tremor, @tremor), rng.between(-@tremor, @tremor))
    points.push(
      Point.near(
        middle_x + x * width * slant.cos() - y * height * slant.sin() + F64(shake_x),
        middle_y + x * width * slant.sin() + y * height * slant.cos() + F64(shake_y),
      )
    )
    at += rng.between(1, 4)
  }

  if @figure is :oval | :eight { points.push(points[0]) }
  var wet = WetStroke(points[0])
  for point in points { wet.move_to(point) }

  wet.points
}

// Positions along the figure, mostly between -1 and 1.
fn Figure.outline(self, edit rng: Rng) -> List<(F64, F64)> {
  phases = List.filled_by(4, _ => F64(rng.below(360)).to_radians())
  List.filled_by(360, degrees => {
    t = F64(degrees).to_radians()
    match self {
      :oval => (t.cos(), t.sin())
      :overshot_oval => ((1.1 * t).cos(), (1.1 * t).sin())
      :eight => (t.cos(), 0.6 * (2.0 * t).sin())
      :curls => (t / 3.14 - 1.0 + 0.4 * (3.0 * t).sin(), 0.6 * (3.0 * t).cos())
      :spiral => ((0.2 + t / 8.0) * (2.0 * t).cos(), (0.2 + t / 8.0) * (2.0 * t).sin())
      :doodle => (
        0.7 * (t + phases[0]).sin() + 0.5 * (2.3 * t + phases[1]).sin(),
        0.7 * (1.4 * t + phases[2]).sin() + 0.5 * (3.1 * t + phases[3]).sin(),
      )
    }
  })
}
