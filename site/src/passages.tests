fn cell(column: Int, row: Int) -> Cell { Cell { column, row } }

// Digs from (0, 1), and expects every move to be allowed.
fn dug(headings: [Heading]) -> Passages {
  var passages = Passages(:gentle, cell(0, 1)), at = cell(0, 1)
  for heading in headings {
    expect passages.dig(at.move(heading))
    at = at.next(heading)
  }

  passages
}

test "a passage has to start in a corridor, and stay on the grid" {
  passages = dug([:east])
  expect passages.can_dig(cell(1, 1).move(:south))
  expect not passages.can_dig(cell(5, 5).move(:south))
  expect not passages.can_dig(cell(0, 1).move(:west))
}

test "a passage can't run into the entrance, a bend or its own tail" {
  expect not dug([:east, :north, :west]).can_dig(cell(0, 0).move(:south))
  expect not dug([:east, :south, :east, :north]).can_dig(cell(2, 1).move(:west))
  expect not dug([:east, :east]).can_dig(cell(2, 1).move(:west))
}

test "crossing a straight corridor makes a bridge, and each level has its own distance" {
  passages = dug([:east, :east, :north, :west, :south, :south])
  expect passages.is_bridge(cell(1, 1)) and not passages.is_bridge(cell(2, 1))
  expect passages.moves[cell(1, 1).move(:east)].distance == 2
  expect passages.moves[cell(1, 1).move(:south)].distance == 6
}
