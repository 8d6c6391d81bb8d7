// The sheet that's drawn on, and the grids of square cells that can be laid over it.

pub const sheet_width = 960
pub const sheet_height = 720

// `pitch` is the width of a cell, in the sheet's units.
pub table Grid | label: Str | columns: Int | rows: Int | pitch: Int {
  gentle       | "Gentle"   | 16           | 12        | 60
  classic      | "Classic"  | 24           | 18        | 40
  tricky       | "Tricky"   | 32           | 24        | 30
  fiendish     | "Fiendish" | 40           | 30        | 24
}

// Every grid covers the sheet exactly.
claim every grid: Grid {
  grid.columns * grid.pitch == sheet_width and grid.rows * grid.pitch == sheet_height
}

pub table Heading | across: Int | down: Int {
  north           | 0           | -1
  east            | 1           | 0
  south           | 0           | 1
  west            | -1          | 0
}

pub fn Heading.opposite(self) -> Heading {
  match self {
    :north => :south
    :east => :west
    :south => :north
    :west => :east
  }
}

pub fn Heading.is_level(self) -> Bool { self is :east | :west }

pub data Cell { column: Int, row: Int }

pub fn Cell.next(self, heading: Heading) -> Cell {
  Cell { column: @column +% heading.across, row: @row +% heading.down }
}

// The way to a cell that shares a side with this one, or none for any other cell.
pub fn Cell.heading_to(self, other: Cell) -> Heading? {
  claim every heading: Heading { (result == heading) == (@next(heading) == other) }

  Heading.all.first_where(heading => @next(heading) == other)
}

// A step into the cell `to`, from the one behind it.
pub data Move { to: Cell, heading: Heading }

pub fn Cell.move(self, heading: Heading) -> Move { Move { to: @next(heading), heading } }

pub fn Move.from(self) -> Cell { @to.next(@heading.opposite()) }

pub fn Move.reversed(self) -> Move { @to.move(@heading.opposite()) }

pub fn Grid.has(self, cell: Cell) -> Bool { 0 <= cell.column < @columns and 0 <= cell.row < @rows }
