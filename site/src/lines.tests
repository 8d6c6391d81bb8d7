// Lines for the tests to share.
import ./grid { Cell, Heading, Line }
import ./stroke { Point }

// Each letter of `headings` is one step: n, e, s or w.
pub fn line_from(column: Int, row: Int, headings: Str) -> Line {
  Line {
    start: Cell { column, row },
    headings: headings.bytes.map(
      letter => Heading.all.first_where(it => it.name[0] == letter) else panic("not a heading")
    ),
  }
}

pub fn stroke_through(corners: [(Int, Int)]) -> List<Point> {
  corners.map(((x, y)) => Point { x, y })
}

// A long line with a scribble in the middle, round (480, 340).
pub fn scribbled() -> List<Point> {
  scribble = List.filled_by(8, i => (450 + 8 * i, if i % 2 == 0 { 260 } else { 420 }))
  stroke_through([(100, 340)] + scribble + [(860, 340)])
}
