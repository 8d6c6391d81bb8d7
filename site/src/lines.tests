// Lines for the tests to share.
import ./grid { Cell, Heading, Line }

// Each letter of `headings` is one step: n, e, s or w.
pub fn line_from(column: Int, row: Int, headings: Str) -> Line {
  Line {
    start: Cell { column, row },
    headings: headings.bytes.map(
      letter => Heading.all.first_where(it => it.name[0] == letter) else panic("not a heading")
    ),
  }
}
