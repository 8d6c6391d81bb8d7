// SVG path data for grids, strokes and corridors, in the sheet's units.
import ./grid { Cell, Grid, Heading, Move, sheet_height, sheet_width }
import ./passages { Passages }
import ./stroke { Point, center_of }

pub fn grid_lines(grid: Grid) -> Text {
  var path = ""
  for column in 1..grid.columns { path.add("M{column * grid.pitch} 0V{sheet_height}") }
  for row in 1..grid.rows { path.add("M0 {row * grid.pitch}H{sheet_width}") }

  path
}

pub fn polyline(points: [Point]) -> Text { points.map(point => "{point.x},{point.y}").join(" ") }

// The middle of a cell's side, or with no side, the middle of the cell.
fn anchor(grid: Grid, cell: Cell, side: Heading?) -> Text {
  (center, half) = (center_of(cell, grid), grid.pitch / 2)
  "{center.x + half * (side?.across else 0)} {center.y + half * (side?.down else 0)}"
}

fn curve(grid: Grid, cell: Cell, from: Heading?, to: Heading?) -> Text {
  "M{anchor(grid, cell, from)}Q{anchor(grid, cell, none)} {anchor(grid, cell, to)}"
}

// The corridor in one cell. A fork joins every pair of its sides in the same way, so that its
// shape doesn't tell which of them leads back to the entrance.
pub fn corridor(passages: Passages, cell: Cell) -> Text {
  grid = passages.grid
  if passages.is_bridge(cell) {
    return curve(grid, cell, :north, :south) + curve(grid, cell, :east, :west)
  }

  sides = Heading.all.filter(side => passages.is_open(cell.move(side)))
  if sides is [only] { return curve(grid, cell, only, none) }
  var path = ""
  for i, one in sides {
    for other in sides[i + 1..] { path.add(curve(grid, cell, one, other)) }
  }

  path
}

// Whether a move leads onto the top of a bridge. That alternates from cell to cell as in a weave,
// and so says nothing about which level is the route.
pub fn is_on_deck(passages: Passages, move: Move) -> Bool {
  passages.is_bridge(move.to)
    and move.heading.is_horizontal() == ((move.to.column + move.to.row) % 2 == 0)
}

// The whole width of the cell that a move enters, along that move.
pub fn deck(grid: Grid, move: Move) -> Text {
  curve(grid, move.to, move.heading.opposite(), move.heading)
}

// A line along corridors. `high` is the part on top of bridges, which is drawn after them.
pub data Thread { low: Text = "", high: Text = "" }

// A thread, and the class that colors it.
pub data Highlight { key kind: Literal, thread: Thread }

// Adds the way through the cell that `move` enters. With no `onward`, it stops in the middle.
pub fn Thread.add(edit self, passages: Passages, move: Move, onward: Heading?) {
  if move.from() == passages.entrance {
    @low.add(curve(passages.grid, passages.entrance, none, move.heading))
  }

  edit layer = if is_on_deck(passages, move) { @high } else { @low }
  layer.add(curve(passages.grid, move.to, move.heading.opposite(), onward))
}

pub fn Thread.along(passages: Passages, walk: [Move]) -> Thread {
  var thread = Thread {}
  for i, move in walk { thread.add(passages, move, walk.get(i + 1)?.heading) }

  thread
}
