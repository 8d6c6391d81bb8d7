// Gathers crowded cells into a few spots for the page to ring.
import ./grid { Cell }

// A block of cells, which includes both of its corners.
pub data Spot { left: Int, top: Int, right: Int, bottom: Int }

fn Spot.has(self, cell: Cell) -> Bool {
  @left <= cell.column <= @right and @top <= cell.row <= @bottom
}

spec fn is_ringed(cell: Cell, spots: [Spot]) -> Bool {
  any spot in spots { spot.has(cell) }
}

pub fn gather(cells: [Cell]) -> List<Spot> {
  claim every cell in cells { is_ringed(cell, result) }
  claim every spot in result {
    any cell in cells { spot.has(cell) }
  }

  var spots = List<Spot>()
  for i, cell in cells {
    var spot = Spot { left: cell.column, top: cell.row, right: cell.column, bottom: cell.row }
    while spots.find_where(other => spot.is_near(other)) is some(at) {
      invariant spot.has(cell)
        and every done in cells[..i] { spot.has(done) or is_ringed(done, spots) }

      spot = spot.joined(spots.remove(at))
    }

    spots.push(spot)
  }

  spots
}

// Those of `cells` that would share a spot with one of `others`.
pub fn joining(cells: [Cell], others: [Cell]) -> List<Cell> {
  claim every cell in result { cells.has(cell) }

  shared = gather(cells + others).filter(spot => others.any(cell => spot.has(cell)))
  cells.filter(cell => shared.any(spot => spot.has(cell)))
}

// Whether the rings round two spots would touch.
fn Spot.is_near(self, other: Spot) -> Bool {
  max(@left - other.right, other.left - @right) <= 3
    and max(@top - other.bottom, other.top - @bottom) <= 3
}

fn Spot.joined(self, other: Spot) -> Spot {
  Spot {
    left: min(@left, other.left),
    top: min(@top, other.top),
    right: max(@right, other.right),
    bottom: max(@bottom, other.bottom),
  }
}

test "each crowded cell is in exactly one spot" (places: List<(u8, u8)>) {
  cells = places.map(((column, row)) => Cell { column: column % 40, row: row % 30 })
  spots = gather(cells)
  for cell in cells {
    expect spots.count(it => it.left <= cell.column <= it.right and it.top <= cell.row <= it.bottom)
      == 1
  }
}
