// The characters that words are lettered in. Each is one closed loop of cells round its outline, so
// a route can join it at the top or the bottom, go round it once, and leave where it came in. Most
// strokes are two corridors side by side, which sets them apart from the single one that joins
// them.
//
// An outline is a list of corners, in eighths of the character's width and height from its top
// left. Each `+` or `-` moves a corner by one cell, at whatever size. Outlines are drawn for the
// sizes in lettering.stet, and its tests check each of them at every one.
import ./grid { Cell, Heading }

table corners_of(character: u8) -> Str? {
  'A'  => "0,8 0,2 3,0 5,0 8,2 8,8 8-,8 8-,4+ 0+,4+ 0+,8"
  'B'  => "0,8 0,0 6,0 8,1 8,4- 6,4 0+,4 0+,4+ 6,4+ 8,4++ 8,7 6,8"
  'C'  => "0,8 0,0 8,0 8,1+ 8-,1+ 8-,0+ 0+,0+ 0+,8- 8-,8- 8-,7- 8,7- 8,8"
  'D'  => "0,8 0,0 5,0 8,2 8,6 5,8"
  'E'  => "0,8 0,0 8,0 8,0+ 0+,0+ 0+,4 7,4 7,4+ 0+,4+ 0+,8- 8,8- 8,8"
  'F'  => "0,8 0,0 8,0 8,0+ 0+,0+ 0+,3 7,3 7,3+ 0+,3+ 0+,8"
  'G'  => "0,8 0,0 8,0 8,1+ 8-,1+ 8-,0+ 0+,0+ 0+,8- 8-,8- 8-,4++ 4,4++ 4,4+ 8,4+ 8,8"
  'H'  => "0,8 0,0 0+,0 0+,4 8-,4 8-,0 8,0 8,8 8-,8 8-,4+ 0+,4+ 0+,8"
  'I'  => "0,8 0,8- 4,8- 4,0+ 0,0+ 0,0 8,0 8,0+ 4+,0+ 4+,8- 8,8- 8,8"
  'J'  => "0,8 0,5 0+,5 0+,8- 8-,8- 8-,0 8,0 8,8"
  'K'  => "0,8 0,0 0+,0 0+,3 0++,3- 8-,0 8,0 8,1+ 0+++,4 0+++,4+ 8,7- 8,8 8-,8 0++,5+ 0+,5+ 0+,8"
  'L'  => "0,8 0,0 0+,0 0+,8- 8,8- 8,8"
  'M'  => "0,8 0,0 0+,0 0+,0+ 4,3 4+,3 8-,0+ 8-,0 8,0 8,8 8-,8 8-,3+ 8--,3+ 4+,6 4,6 0++,3+ 0+,3+ 0+,8"
  'N'  => "0,8 0,0 0+,0 0+,0+ 8--,4 8-,4 8-,0 8,0 8,8 8-,8 8-,8- 0++,4+ 0+,4+ 0+,8"
  'O'  => "0,7 0,1 1,0 7,0 8,1 8,7 7,8 1,8"
  'P'  => "0,8 0,0 7,0 8,1 8,4 7,4+ 0+,4+ 0+,8"
  'Q'  => "0,6 0,1 1,0 7,0 8,1 8,6 4++,6 4++,8- 8,8- 8,8 4+,8 4+,4 4,4 4,6"
  'R'  => "0,8 0,0 7,0 8,1 8,4- 7,4 4+,4 4+,4+ 8,6 8,8 8-,8 8-,6+ 4,4++ 4,4+ 0+,4+ 0+,8"
  'S'  => "0,8 0,8- 6-,8- 8-,7- 8-,4+ 0,4+ 0,1 2,0 8,0 8,0+ 2+,0+ 0+,1+ 0+,4 8,4 8,7 6,8"
  'T'  => "4,8 4,0+ 0,0+ 0,0 8,0 8,0+ 4+,0+ 4+,8"
  'U'  => "0,8 0,0 0+,0 0+,8- 8-,8- 8-,0 8,0 8,8"
  'V'  => "4-,8 0,3 0,0 0+,0 0+,2 4,8- 4+,8- 8-,2 8-,0 8,0 8,3 4++,8"
  'W'  => "0,8 0,0 0+,0 0+,5- 0++,5- 4,2 4+,2 8--,5- 8-,5- 8-,0 8,0 8,8 8-,8 8-,8- 4+,5 4,5 0+,8- 0+,8"
  'X'  => "0,8 0,7- 4-,4+ 4-,4 0,1+ 0,0 0+,0 4,4- 4+,4- 8-,0 8,0 8,1+ 4++,4 4++,4+ 8,7- 8,8 8-,8 4+,4++ 4,4++ 0+,8"
  'Y'  => "4,8 4,5 0,2+ 0,0 0+,0 0+,1 4,3 4+,3 8-,1 8-,0 8,0 8,2+ 4+,5 4+,8"
  'Z'  => "0,8 0,6- 8--,0++ 8--,0+ 0,0+ 0,0 8,0 8,2+ 0++,8-- 0++,8- 8,8- 8,8"
  '0'  => "0,8 0,0 8,0 8,8"
  '1'  => "0,8 0,8- 4,8- 4,2+ 0,2+ 0,2 4,0 4+,0 4+,8- 8,8- 8,8"
  '2'  => "0,8 0,4 8-,4 8-,0+ 0,0+ 0,0 8,0 8,4+ 0+,4+ 0+,8- 8,8- 8,8"
  '3'  => "0,8 0,8- 8-,8- 8-,4+ 2,4+ 2,4 8-,4 8-,0+ 0,0+ 0,0 8,0 8,8"
  '4'  => "8-,8 8-,5 0,5 0,0 0+,0 0+,5- 8-,5- 8-,0 8,0 8,8"
  '5'  => "0,8 0,8- 8-,8- 8-,4+ 0,4+ 0,0 8,0 8,0+ 0+,0+ 0+,4 8,4 8,8"
  '6'  => "0,8 0,0 8,0 8,0+ 0+,0+ 0+,4 4,4 4,4+ 0+,4+ 0+,8- 8-,8- 8-,4+ 4+,4+ 4+,4 8,4 8,8"
  '7'  => "2,8 2,6- 8--,0++ 8--,0+ 0,0+ 0,0 8,0 8,2+ 2+,7 2+,8"
  '8'  => "0,8 0,4+ 4,4+ 4,4 0,4 0,0 8,0 8,4 4+,4 4+,4+ 8,4+ 8,8"
  '9'  => "0,8 0,8- 8-,8- 8-,0+ 0+,0+ 0+,4 8--,4 8--,4+ 0,4+ 0,0 8,0 8,8"
  else => none
}

// Five columns leave these no room for their usual shapes.
table cramped_corners_of(character: u8) -> Str? {
  'M'  => "0,8 0,0 0+,0 0+,2 8-,2 8-,0 8,0 8,8 8-,8 8-,4 0+,4 0+,8"
  'V'  => "2,8 0,4 0,0 0+,0 0+,4+ 8-,4+ 8-,0 8,0 8,4 6,8"
  'W'  => "0,8 0,0 0+,0 0+,4+ 8-,4+ 8-,0 8,0 8,8 8-,8 8-,6 0+,6 0+,8"
  '6'  => "0,8 0,0 8,0 8,0+ 0+,0+ 0+,4 8,4 8,8"
  '7'  => "2,8 2,5 8-,0++ 8-,0+ 0,0+ 0,0 8,0 8,3 2+,5+ 2+,8"
  else => none
}

// The loop's cells in order, from a top left of (0, 0). The last is next to the first.
pub fn outline(character: u8, width: Int, height: Int) -> List<Cell> {
  cramped = if width == 5 { cramped_corners_of(character) } else { none }
  text = cramped else corners_of(character) else panic("there's no such character")
  corners = text.words()
    .list()
    .map(word => corner_of(word, width, height) else panic("an outline has a bad corner"))

  var cells = List<Cell>()
  for i, from in corners {
    cells.append(staircase(from, corners[(i + 1) % corners.size], width, height))
  }

  cells
}

fn corner_of(word: Str, width: Int, height: Int) -> Cell? {
  (x, y) = word.cut(',')
  Cell { column: try position(x, width), row: try position(try y, height) }
}

// Rounding is the same from either end, so that a symmetrical character stays so.
fn position(code: Str, length: Int) -> Int? {
  eighths = try code.first_bytes(1).to_int()
  inset = (min(eighths, 8 - eighths) * (length - 1) + 3) / 8
  (if eighths <= 4 { inset } else { length - 1 - inset }) + code.count("+") - code.count("-")
}

// The cells nearest to the straight line, beginning with `from` and omitting `to`. A tie goes
// toward the character's middle, which rounds a corner off.
fn staircase(from: Cell, to: Cell, width: Int, height: Int) -> List<Cell> {
  (across, down) = (to.column - from.column, to.row - from.row)
  var cells = List<Cell>(), at = from
  while at != to {
    cells.push(at)
    at = steps_toward(at, to).min_by(
      cell => (
        ((cell.column - from.column) * down - (cell.row - from.row) * across).abs(),
        (2 * cell.column + 1 - width).abs() + (2 * cell.row + 1 - height).abs(),
      )
    ) else panic("some step leads nearer")
  }

  cells
}

fn steps_toward(at: Cell, to: Cell) -> List<Cell> {
  var steps = List<Cell>()
  if at.column != to.column {
    steps.push(at.next(if at.column < to.column { :east } else { :west }))
  }

  if at.row != to.row {
    steps.push(at.next(if at.row < to.row { :south } else { :north }))
  }

  steps
}
