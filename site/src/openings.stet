// An opening is a move from a corridor into fresh ground, where a side passage could be dug.
import ./grid { Cell, Heading, Move }
import ./passages { Passages }

pub fn is_opening(passages: Passages, move: Move) -> Bool {
  passages.grid.has(move.to) and not passages.is_dug(move.to) and passages.is_dug(move.from())
}

pub fn all(passages: Passages) -> List<Move> {
  claim every move: Move { result.has(move) == is_opening(passages, move) }

  var found = List<Move>()
  for row in 0..passages.grid.rows {
    for column in 0..passages.grid.columns {
      // It has found the openings into every cell that comes before this one.
      invariant every move: Move {
        found.has(move)
          == (is_opening(passages, move)
            and (move.to.row < row or (move.to.row == row and move.to.column < column)))
      }

      found.append(into(passages, Cell { column, row }))
    }
  }

  found
}

fn into(passages: Passages, to: Cell) -> List<Move> {
  claim every move: Move {
    result.has(move) == (move.to == to and is_opening(passages, move))
  }

  if passages.is_dug(to) { return [] }
  Heading.all.map(heading => Move { to, heading }).filter(move => is_opening(passages, move))
}

// If a cell were fresh ground, there'd be an opening somewhere between it and the entrance.
pub proof fn is_dug_without_openings(passages: Passages, cell: Cell) {
  require passages.grid.has(cell) and every move: Move { not is_opening(passages, move) }
  claim passages.is_dug(cell)
  decreases (cell.column - passages.entrance.column).abs()
    + (cell.row - passages.entrance.row).abs()

  entrance = passages.entrance
  if cell == entrance { return }
  heading: Heading = if cell.column > entrance.column {
    :east
  } else if cell.column < entrance.column {
    :west
  } else if cell.row > entrance.row {
    :south
  } else {
    :north
  }

  move = Move { to: cell, heading }
  is_dug_without_openings(passages, move.from())
}

// No opening leads off the side of a bridge, since a whole one has corridors on all four sides.
pub proof fn an_opening_can_be_dug(passages: Passages, move: Move) {
  require passages.has_whole_bridges() and is_opening(passages, move)
  claim passages.can_dig(move)

  prove not passages.has(move.reversed())
}
