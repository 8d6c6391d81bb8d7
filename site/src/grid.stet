// The sheet that's drawn on, and the grids of square cells that can be laid over it.
import json { Json }

pub const sheet_width = 960
pub const sheet_height = 720

// `pitch` is the width of a cell, in the sheet's units.
pub table Grid | label: Str | columns: Int | rows: Int | pitch: Int {
  gentle       | "Gentle"   | 16           | 12        | 60
  classic      | "Classic"  | 24           | 18        | 40
  tricky       | "Tricky"   | 32           | 24        | 30
  fiendish     | "Fiendish" | 40           | 30        | 24
}

Grid is Json

// Every grid covers the sheet exactly.
claim every grid: Grid {
  grid.columns * grid.pitch == sheet_width and grid.rows * grid.pitch == sheet_height
}

pub table Heading | across: Int | down: Int {
  north           | 0           | -1
  east            | 1           | 0
  south           | 0           | 1
  west            | -1          | 0
}

Heading is Json

pub fn Heading.opposite(self) -> Heading {
  match self {
    :north => :south
    :east => :west
    :south => :north
    :west => :east
  }
}

pub fn Heading.is_horizontal(self) -> Bool { self is :east | :west }

// `quarters` counts clockwise.
pub table Turn | quarters: Int {
  straight     | 0
  right        | 1
  left         | 3
}

pub fn Heading.turned(self, turn: Turn) -> Heading { Heading.all[(Int(self) + turn.quarters) % 4] }

// This is none for the opposite heading.
pub fn Heading.turn_to(self, other: Heading) -> Turn? {
  Turn.all.first_where(turn => @turned(turn) == other)
}

pub data Cell { column: Int, row: Int }

pub fn Cell.next(self, heading: Heading) -> Cell {
  Cell { column: @column +% heading.across, row: @row +% heading.down }
}

// Along rows and columns, with nothing in the way.
pub fn Cell.steps_to(self, other: Cell) -> Int {
  (@column - other.column).abs() + (@row - other.row).abs()
}

// A step into the cell `to`, from the one behind it.
pub data Move { to: Cell, heading: Heading }

pub fn Cell.move(self, heading: Heading) -> Move { Move { to: @next(heading), heading } }

pub fn Move.from(self) -> Cell { @to.next(@heading.opposite()) }

pub fn Move.reversed(self) -> Move { @to.move(@heading.opposite()) }

// The maze's claims are all in terms of moves, so this says that a move is what it seems.
pub proof fn a_move_crosses_one_side(grid: Grid, cell: Cell, heading: Heading) {
  require grid.has(cell)

  spec move = cell.move(heading)
  claim (move.to.column - cell.column).abs() + (move.to.row - cell.row).abs() == 1
  claim move.from() == cell and move.reversed().to == cell and move.reversed().reversed() == move
}

pub fn Grid.has(self, cell: Cell) -> Bool { 0 <= cell.column < @columns and 0 <= cell.row < @rows }

pub fn Grid.cells(self) -> List<Cell> {
  claim every cell: Cell { result.has(cell) == @has(cell) }

  cells = List.filled_by(@columns * @rows, i => Cell { column: i % @columns, row: i / @columns })
  prove every cell: Cell {
    if @has(cell) { cells[cell.row * @columns + cell.column] == cell }
  } by {
    cases self
  }

  cells
}

// A line through the grid, which may or may not be fit to be a maze's route.
pub data Line { start: Cell, headings: List<Heading> }

pub fn Line.moves(self) -> List<Move> {
  claim result.size == @headings.size
  claim every i in 0..result.size {
    result[i] == (if i == 0 { @start } else { result[i - 1].to }).move(@headings[i])
  }

  var moves = List<Move>()
  for heading in @headings { moves.push((moves.last()?.to else @start).move(heading)) }

  moves
}
