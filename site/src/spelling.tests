// Reads words back from a route, for the tests to share. It knows the font, but not the layout.
import ./font
import ./grid { Cell, Grid }

// Where a character was found: its box on the grid, and its first and last places in the route.
pub data Found { left: Int, top: Int, right: Int, bottom: Int, first: Int, last: Int }

fn Found.is_within(self, reach: Int, cell: Cell) -> Bool {
  @left - reach <= cell.column <= @right + reach and @top - reach <= cell.row <= @bottom + reach
}

// The next stretch of the route that's the whole of this character's outline. A T and its stalk
// make a taller T, so all but the first character have to be as tall as the one `before`.
fn find(character: u8, route: [Cell], before: Found?) -> Found {
  from = before.map(it => it.last + 1) else 0
  for first in from..route.size {
    last = first + (route[first..].find(route[first].next(:east)) else continue)
    cells = route[first..last + 1]
    (columns, rows) = (cells.map(it => it.column).sorted(), cells.map(it => it.row).sorted())
    (left, top, right, bottom) = (columns[0], rows[0], columns[last - first], rows[last - first])
    if right - left < 3 or bottom - top < 8 { continue }
    if before is some(other) and bottom - top != other.bottom - other.top { continue }
    outline = font.outline(character, right - left + 1, bottom - top + 1)
    drawn = Set.of(cells.map(it => Cell { column: it.column - left, row: it.row - top }))
    if outline.size == drawn.size and outline.all(it => drawn.has(it)) {
      return Found { left, top, right, bottom, first, last }
    }
  }

  panic("the route has no {Char(character)} after its step {from}")
}

// Expects a route to spell the text as README.md says, and returns the characters of each row.
pub fn expect_spells(route: [Cell], grid: Grid, text: Str) -> List<List<Found>> {
  expect route.all(cell => grid.has(cell)) and Set.of(route).size == route.size

  var rows = List<List<Found>>(), latest: Found? = none
  for word in text.words() {
    var row = List<Found>()
    for character in word.bytes {
      found = find(character, route, latest)
      if row.last() is some(before) {
        expect found.left > before.right + 1 and found.top == before.top
      }

      row.push(found)
      latest = found
    }

    expect (row[0].left + row[row.size - 1].right + 1 - grid.columns).abs() <= 1
    if rows.last() is some(above) { expect row[0].top > above[0].bottom + 1 }
    rows.push(row)
  }

  all = rows.flat_map(row => row)
  expect all[0].first == 0 and all[all.size - 1].last == route.size - 1

  // Nothing touches a character but the two steps that lead into it and out of it.
  for found in all {
    for i, cell in route {
      if found.is_within(1, cell) { expect found.first - 1 <= i <= found.last + 1 }
    }
  }

  width = rows.map(row => row[row.size - 1].right + 1 - row[0].left).max() else 0
  height = all[all.size - 1].bottom + 1 - all[0].top
  expect 3 * width >= 2 * grid.columns or 3 * height >= 2 * grid.rows
  rows
}
