// Ready-made strokes, for someone who wants an idea, or who can't use a pointer.
//
// An outline is a list of points in a box that's 24 wide and 18 high. It runs in a smooth curve
// through them, except that it turns a sharp corner at each `|`.
import ./grid { sheet_width }
import ./stroke { Point }

pub table Shape | label: Str | outline: Str {
  heart         | "Heart"    | "7.5,16.5 10.5,16 13.5,14 18.3,10 20.4,6 19.2,2.8 16.3,1.4 13.5,2.8 12,6 | 10.5,2.8 7.7,1.4 4.8,2.8 3.6,6 5.7,10 10.5,14 13.5,16 16.5,16.5"
  star          | "Star"     | "6.5,16.5 | 12,1 | 17.5,16.5 | 3.5,6.5 | 20.5,6.5 | 8.3,15.5"
  fish          | "Fish"     | "2.5,6 | 2.5,14 | 7,9 11,5 15,4 19,5.5 22,9 | 19,12.5 15,14 11,13 7,9 2.5,4"
  balloon       | "Balloon"  | "9,14 13,11.3 16,8.5 16.5,4.5 14,1.6 10,1.6 7.5,4.5 8,8.5 11,11.3 13.5,13.5 14,16 16.5,16.5 19,15.5"
  cat           | "Cat"      | "11,16.5 6.5,15 4.5,11 5,7 | 4.5,1.5 | 9.5,5.5 | 14.5,5.5 | 19.5,1.5 | 19,7 | 19.5,11 17.5,15 13,16.5"
  clover        | "Clover"   | "10.5,8.5 10.5,4 8.5,1.5 5,2 4.5,5.5 7,7.5 17,7.5 19.5,5.5 19,2 15.5,1.5 13.5,4 13.5,14 15.5,16.5 19,16 19.5,12.5 17,10.5 7,10.5 4.5,12.5 5,16 8.5,16.5 10.5,14 10.5,11.5"
}

table letter_outline(letter: Str) -> Str? {
  "A"  => "6,16 | 12,1.5 | 18,16 | 16.2,11.5 | 8.5,11.5"
  "B"  => "7.5,14 | 7.5,2.5 | 13,2.5 15.5,5 14,8 10.5,8.5 | 15,9.5 17,12.5 14.5,15.4 7.5,15.5"
  "C"  => "17.5,4.5 13,2.3 8.5,4 6.5,9 8.5,14 13,15.7 17.5,13.5"
  "D"  => "7.5,14 | 7.5,2.5 | 12,2.5 16,4.5 17.5,9 16,13.5 12,15.5 7.5,15.5"
  "E"  => "16.5,2.5 | 7.5,2.5 | 7.5,8.5 | 14.5,8.5 | 14.5,9.5 | 7.5,9.5 | 7.5,15.5 | 16.5,15.5"
  "F"  => "16.5,2.5 | 8.5,2.5 | 8.5,8.5 | 14.5,8.5 | 14.5,9.5 | 8.5,9.5 | 8.5,15.5"
  "G"  => "17,4 13,2.3 8.5,4 6.5,9 8.5,14 13,15.7 17.5,14 | 17.5,9.5 | 12.5,9.5"
  "H"  => "6.5,2.5 | 6.5,15.5 | 7.5,15.5 | 7.5,8.5 | 16.5,8.5 | 16.5,2.5 | 17.5,2.5 | 17.5,15.5"
  "I"  => "8.5,2.5 | 15.5,2.5 | 15.5,3.5 | 12.5,3.5 | 12.5,14.5 | 8.5,14.5 | 8.5,15.5 | 15.5,15.5"
  "J"  => "9.5,2.5 | 15.5,2.5 | 15.5,11 | 14.8,14 11.5,15.6 8.3,14.3 7.5,11.5"
  "K"  => "7.5,2.5 | 7.5,15.5 | 8.5,15.5 | 8.5,9 | 16,2 | 17,3 | 11.5,8.5 | 17.5,15.5"
  "L"  => "8.5,2.5 | 8.5,15.5 | 16.5,15.5"
  "M"  => "5.5,15.5 | 5.5,2 | 12,11.5 | 18.5,2 | 18.5,15.5"
  "N"  => "6.5,15.5 | 6.5,2 | 17.5,16 | 17.5,2.5"
  "O"  => "11.2,2.4 7.8,4.2 6.4,9 7.8,13.8 12,15.7 16.2,13.8 17.6,9 16.2,4.2 12.8,2.4"
  "P"  => "7.5,15.5 | 7.5,2.5 | 13,2.5 16,4 16.4,7.5 13.5,9.5 8.5,9.5"
  "Q"  => "13.3,14.5 9,14 6.5,9 8,4 12,2.3 16,4 17.6,8.5 15.5,13 | 12.5,9.5 | 11.8,10.5 | 18.5,16.5"
  "R"  => "7.5,15.5 | 7.5,2.5 | 13,2.5 16,4 16,7 13.5,8.5 9,8.7 | 12,10 17,15.5"
  "S"  => "16.5,4 12,2.3 8,3.7 8,7 12,9 16,11 16,14.3 12,15.7 7.3,14"
  "T"  => "5.5,2.5 | 18.5,2.5 | 18.5,3.5 | 12.5,3.5 | 12.5,15.5 | 11.5,15.5 | 11.5,3.5 | 5.5,3.5"
  "U"  => "6.5,2.5 | 6.5,11 | 8,14.5 12,15.7 16,14.5 17.5,11 | 17.5,2.5"
  "V"  => "6,2.5 | 12,16 | 18,2.5"
  "W"  => "3.5,2.5 | 7.5,16 | 12,5.5 | 16.5,16 | 20.5,2.5"
  "X"  => "6,3 | 11,9 | 5.5,15 | 6.5,16 | 12,10.3 | 17.5,16 | 18.5,15 | 13,9 | 18.5,3 | 17.5,2 | 12,7.7 | 7,2"
  "Y"  => "6,2.5 | 11.5,9 | 11.5,15.5 | 12.5,15.5 | 12.5,9 | 18,2.5"
  "Z"  => "6.5,2.5 | 17.5,2.5 | 6.5,15.5 | 17.5,15.5"
  else => none
}

pub fn Shape.stroke(self) -> List<Point> { stroke_of(@outline) }

pub fn letters() -> List<Text> { List.filled_by(26, i => "{Char('A' + u8(i))}") }

// This is none unless `letter` is one of `letters()`.
pub fn initial(letter: Str) -> List<Point>? { stroke_of(try letter_outline(letter)) }

fn stroke_of(outline: Str) -> List<Point> {
  var points = List<Point>()
  for part in outline.split('|') {
    var knots =
      part.words().list().map(word => point_of(word) else panic("an outline has a bad point"))
    if points.pop() is some(corner) { knots.insert(0, corner) }
    points.append(curve_through(knots))
  }

  points
}

fn point_of(word: Str) -> Point? {
  (x, y) = word.cut(',')
  unit = F64(sheet_width) / 24.0
  Point.near((try x.to_float()) * unit, (try (try y).to_float()) * unit)
}

const points_per_span = 8

fn curve_through(knots: [Point]) -> List<Point> {
  var points: List<Point> = [knots[0]]
  for i in 1..knots.size {
    (a, b, c, d) = (knots[max(i - 2, 0)], knots[i - 1], knots[i], knots[min(i + 1, knots.size - 1)])
    for step in 1..=points_per_span {
      t = F64(step) / F64(points_per_span)
      points.push(Point.near(spline(a.x, b.x, c.x, d.x, t), spline(a.y, b.y, c.y, d.y, t)))
    }
  }

  points
}

// A Catmull-Rom spline, which goes from b to c as t goes from 0 to 1.
fn spline(a: Int, b: Int, c: Int, d: Int, t: F64) -> F64 {
  F64(b)
    + t * (F64(c - a) + t * (F64(2 * a - 5 * b + 4 * c - d) + t * F64(3 * (b - c) + d - a))) / 2.0
}
