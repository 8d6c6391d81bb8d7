// Lays words out as one line. A row stands on a rail, which runs below it like an underline. The
// line goes up a stalk to each character in turn, once round it, and back down. From the end of a
// first row, it goes back along a lane just under the rail.
//
// A second row stands too, and the lane gets to its rail down the sheet's left edge. If it
// leaves no room for that, or is a lone digit, it hangs from above instead.
import ./font
import ./grid { Cell, Grid, Heading, Line }
import ./room
import ./words { Words }

// The first three columns are the widths of the three kinds of character. `border` is how many
// columns a size has to leave on each side to be worth its while.
table Scale | narrow: Int | usual: Int | wide: Int | gap: Int | height: Int | border: Int {
  giant     | 10          | 12         | 14        | 3        | 20          | 1
  huge      | 8           | 10         | 12        | 3        | 20          | 1
  large     | 6           | 8          | 10        | 3        | 16          | 1
  broad     | 6           | 7          | 8         | 2        | 12          | 1
  medium    | 6           | 6          | 8         | 2        | 12          | 0
  small     | 4           | 5          | 6         | 2        | 10          | 0
  tight     | 4           | 5          | 6         | 1        | 10          | 0
}

// At `tight`, this has to agree with `room.least_width`, which decides what words are accepted.
fn Scale.width_of(self, character: u8) -> Int {
  match character {
    'I' => @narrow
    'K' | 'M' | 'Q' | 'T' | 'V' | 'W' | 'X' | 'Y' => @wide
    else => @usual
  }
}

// In a row that's too wide even when it's tight, these each give up a column, in this order, until
// it fits. Those that it harms least come first.
const squeezable = "{easily_squeezed}TYQKXVWM"

// `room.least_width` counts on these giving up a column. The rest only have to in a row that's
// accepted for its `room.sure_characters`.
const easily_squeezed = "EFLPO0D1A"

// `widths` has one for each character.
data Row { word: Text, widths: List<Int>, gap: Int }

fn Row.new(word: Str, scale: Scale, columns: Int) -> Row {
  var row = Row { word, widths: word.bytes.map(it => scale.width_of(it)), gap: scale.gap }
  for squeezed in squeezable.bytes {
    for i, character in word.bytes {
      if character == squeezed and row.width() > columns { row.widths[i] -= 1 }
    }
  }

  row
}

fn Row.width(self) -> Int { @widths.sum() + @gap * (@widths.size - 1) }

fn Row.left(self, grid: Grid) -> Int { (grid.columns - @width() + 1) / 2 }

// A digit by itself needs no rail, so it's neater hung. But a 1 that's hung looks like an I.
fn is_best_hung(second: Str) -> Bool { second.size == 1 and second[0] is '2'..='9' }

// How tall characters can be, and leave rows for the rails, the lane and the stalks.
fn tallest(words: Words, grid: Grid) -> Int {
  if words.second is none { grid.rows - 3 } else { (grid.rows - 6) / 2 }
}

// The largest at which no character is squeezed, or is wider than it's tall.
fn scale_for(words: Words, grid: Grid) -> Scale {
  Scale.all.first_where(scale => {
    scale.wide <= tallest(words, grid)
      and scale.width_of_word(words.first) <= grid.columns - 2 * scale.border
      and scale.width_of_word(words.second else "") <= grid.columns - room.margin
  }) else :tight
}

fn Scale.width_of_word(self, word: Str) -> Int {
  word.bytes.sum(character => @width_of(character) + @gap) - @gap
}

// A rail that's well clear of an F can't be taken for the foot of an E. But on a long stalk, a V
// begins to look like a Y.
fn best_stalk(text: Str, height: Int) -> Int {
  if text.has('V') and not text.has('F') { 1 } else { min(height / 4, 3) }
}

pub fn line(words: Words, grid: Grid) -> Line {
  require room.holds(grid, words)

  scale = scale_for(words, grid)
  height = min(scale.height, tallest(words, grid))
  rows = if words.second is none { 1 } else { 2 }

  // Each row has a rail. Between two, there's also the lane, and a clear row under it.
  spare = grid.rows - rows * (height + 1) - 2 * (rows - 1)
  stalk = min(best_stalk(words.text(), height), spare / rows)
  is_alone = rows == 1 and words.first.size == 1
  top = if is_alone { (grid.rows - height) / 2 } else { (spare - rows * stalk) / 2 }

  var cells = List<Cell>()
  first = Row(words.first, scale, grid.columns)
  add_row(edit cells, first.outlines(grid, top, height, :south), top + height + stalk)
  if words.second is some(word) {
    second = Row(word, scale, grid.columns - room.margin_needed_by(word))
    lane = top + height + stalk + 1
    if is_best_hung(word) or second.width() > grid.columns - room.margin {
      outlines = second.outlines(grid, lane + 2 + stalk, height, :north)
      go_along(edit cells, lane, outlines[0][0].column)
      add_row(edit cells, outlines, lane + 1)
    } else {
      go_along(edit cells, lane, 0)
      add_row(
        edit cells,
        second.outlines(grid, lane + 2, height, :south),
        lane + 2 + height + stalk,
      )
    }
  }

  line_through(cells)
}

// Each character's cells, in place on the grid, and opened toward the rail.
fn Row.outlines(self, grid: Grid, top: Int, height: Int, rail: Heading) -> List<List<Cell>> {
  var outlines = List<List<Cell>>(), left = @left(grid)
  for i, width in @widths {
    cells = font.outline(@word[i], width, height)
    opened = opened_in(cells, if rail == :north { 0 } else { height - 1 }, width)
    outlines.push(opened.map(cell => Cell { column: left + cell.column, row: top + cell.row }))
    left += width + @gap
  }

  outlines
}

// Cuts a loop between two cells of a row, as near its middle as can be. What's left goes from the
// left one of those to the right one.
fn opened_in(outline: [Cell], row: Int, width: Int) -> List<Cell> {
  count = outline.size
  after_cut = List
      .filled_by(count, i => i)
      .filter(i => outline[i].row == row and outline[(i + count - 1) % count].row == row)
      .min_by(i => {
        columns = outline[i].column + outline[(i + count - 1) % count].column
        ((columns + 1 - width).abs(), columns)
      })
    else panic("an outline has two cells side by side at its top and at its bottom")

  opened = outline[after_cut..].list() + outline[..after_cut].list()
  if opened[0].column < opened[count - 1].column { opened } else { opened.reversed() }
}

fn add_row(edit cells: List<Cell>, outlines: [List<Cell>], rail: Int) {
  for outline in outlines {
    if cells.is_empty() {
      cells.push(outline[0])
    } else {
      go_along(edit cells, rail, outline[0].column)
      go_along(edit cells, outline[0].row, outline[0].column)
    }

    cells.extend(outline[1..])
  }
}

// Goes straight up or down to a row, and then along it to a column.
fn go_along(edit cells: List<Cell>, row: Int, column: Int) {
  while cells.last() is some(at) and at.row != row {
    cells.push(at.next(if at.row < row { :south } else { :north }))
  }

  while cells.last() is some(at) and at.column != column {
    cells.push(at.next(if at.column < column { :east } else { :west }))
  }
}

fn line_through(cells: [Cell]) -> Line {
  headings = List.filled_by(
    cells.size - 1,
    i => Heading.all.first_where(it => cells[i].next(it) == cells[i + 1])
      else panic("each cell is next to the one before"),
  )

  Line { start: cells[0], headings }
}
