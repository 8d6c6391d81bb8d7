// A puzzle that's sent as a link. All of it is after the `#`, so no server sees it.
import codec
import ./grid { Cell, Grid, Heading, Line }
import ./growth { Growth }

pub data Gift { title: Text, message: Text, line: Line, growth: Growth, grid: Grid }

// The first part says how the side passages grow, so an older page refuses a way that it doesn't
// know. The grid's name comes last, so that a link that's been cut short can't pass for a whole
// one.
pub fn Gift.code(self) -> Text {
  greeting = "{codec.base64_url(@title)}.{codec.base64_url(@message)}"
  steps = @line.headings.map(heading => heading.name[0]).utf8_lossy()
  decoys = if @growth.has_decoy_bridges { 1 } else { 0 }
  kind = if @growth.has_short_false_turns { "short" } else { "maze" }
  "{kind}.{greeting}.{@line.start.column}.{@line.start.row}.{steps}.{@growth.seed}.{decoys}.{@grid.name}"
}

// The line may still be one that `Maze.around` refuses.
pub fn Gift.read(code: Str) -> Gift? {
  [kind, title, message, column, row, steps, seed, decoys, grid] =
    code.split('.').list() else return none
  if kind != "maze" and kind != "short" { return none }
  var headings = List<Heading>()
  for letter in steps.bytes {
    headings.push(try Heading.all.first_where(it => it.name[0] == letter))
  }

  Gift {
    title: try read_text(title),
    message: try read_text(message),
    line: Line { start: Cell { column: try column.to_int(), row: try row.to_int() }, headings },
    growth: Growth {
      seed: try u32.of(try seed.to_int()),
      has_decoy_bridges: decoys == "1",
      has_short_false_turns: kind == "short",
    },
    grid: try Grid.from_name(grid),
  }
}

fn read_text(code: Str) -> Text? {
  (try codec.from_base64_exact(code, codec.base64_url_safe)).utf8_lossy()
}

test "a gift reads back as it was written, but not if it's cut short" (gift: Gift) {
  code = gift.code()
  expect Gift.read(code) == gift
  for length in 0..code.size { expect Gift.read(code.first_bytes(length)) is none }
}
