// The corridors of a maze, while it's being dug and afterward. There's one way to change them,
// `dig`, and it refuses any move that would make a loop. walks.stet proves what follows from that.
import ./grid { Cell, Grid, Heading, Move }

// How a passage is reached: by the passage `before` it, or straight from the entrance if that's
// none. `distance` is the number of steps from the entrance to its far end, and `astray` is how
// many of those are off the route.
pub data Approach { before: Move?, distance: Int, astray: Int }

// Each passage is kept as the move that leads away from the entrance, in the order they were dug.
pub type Passages {
  pub readonly grid: Grid,
  pub readonly entrance: Cell,
  pub readonly moves: Map<Move, Approach>,
}
  claim @grid.has(@entrance)
  claim every move, _ in @moves { @grid.has(move.to) and move.to != @entrance }
  // No passage leads both ways, and no two meet head on in a cell.
  claim every move, _ in @moves { not @has(move.reversed()) }
  claim every move, _ in @moves { not @enters(move.to, move.heading.opposite()) }
  // Every passage carries on from the entrance, or from a passage that's one step nearer to it.
  claim every move, approach in @moves {
    if approach.before is some(before) {
      before.to == move.from()
        and approach.distance > 1
        and @moves.get(before) is some(earlier)
        and approach.distance == earlier.distance + 1
    } else {
      move.from() == @entrance and approach.distance == 1
    }
  }
  claim every _, approach in @moves { 0 <= approach.astray <= approach.distance <= @moves.size }
  // A passage is on the route, or else one step farther from it than the one before.
  claim every _, approach in @moves {
    approach.astray == 0
      or if approach.before is some(before) {
        @moves.get(before) is some(earlier) and approach.astray == earlier.astray + 1
      } else {
        approach.astray == 1
      }
  }
  // No passage turns on a bridge.
  claim every move, approach in @moves {
    if approach.before is some(before) and @is_bridge(before.to) { move.heading == before.heading }
  }

pub fn Passages.new(grid: Grid, entrance: Cell) -> Passages {
  require grid.has(entrance)

  Passages { grid, entrance, moves: Map() }
}

// Whether this move is a passage that leads away from the entrance.
pub fn Passages.has(self, move: Move) -> Bool { @moves.has(move) }

// Whether there's no wall in the way of this move.
pub fn Passages.is_open(self, move: Move) -> Bool { @has(move) or @has(move.reversed()) }

pub fn Passages.enters(self, cell: Cell, heading: Heading) -> Bool {
  @has(Move { to: cell, heading })
}

// A bridge is a cell that two passages enter at right angles. They cross there, and don't meet.
pub fn Passages.is_bridge(self, cell: Cell) -> Bool {
  (@enters(cell, :north) or @enters(cell, :south))
    and (@enters(cell, :east) or @enters(cell, :west))
}

pub fn Passages.is_dug(self, cell: Cell) -> Bool {
  cell == @entrance or @way_into(cell) is not none
}

// A passage that enters the cell. Only a bridge has more than one.
pub fn Passages.way_into(self, cell: Cell) -> Move? {
  claim if result is some(move) {
    move.to == cell and @has(move)
  } else {
    every heading: Heading { not @enters(cell, heading) }
  }

  Move { to: cell, heading: try Heading.all.first_where(heading => @enters(cell, heading)) }
}

// The passage that this move would carry on from.
pub fn Passages.leading_to(self, move: Move) -> Move? {
  straight = Move { to: move.from(), heading: move.heading }
  if @has(straight) { return straight }
  if @is_bridge(straight.to) { none } else { @way_into(straight.to) }
}

// How many steps off the route this move would end, if it were dug as a side passage.
pub fn Passages.astray_after(self, move: Move) -> Int {
  claim result > 0

  if @leading_to(move) is some(before) { @moves[before].astray + 1 } else { 1 }
}

// Whether a move into a cell that's already dug would cross its corridor at right angles.
pub fn Passages.can_cross(self, move: Move) -> Bool {
  move.to != @entrance and not @is_open(move) and not @is_open(move.to.move(move.heading))
}

pub fn Passages.can_dig(self, move: Move) -> Bool {
  @grid.has(move.to)
    and (move.from() == @entrance or @leading_to(move) is not none)
    and (not @is_dug(move.to) or @can_cross(move))
}

// Whether these are the earlier passages, perhaps with more added.
pub spec fn Passages.extends(self, earlier: Passages) -> Bool {
  @grid == earlier.grid
    and @entrance == earlier.entrance
    and @moves.size >= earlier.moves.size
    and every move, approach in earlier.moves { @moves.get(move) == approach }
}

// Whether every passage that goes onto a bridge comes off its far side.
pub spec fn Passages.has_whole_bridges(self) -> Bool {
  every move, _ in @moves {
    if @is_bridge(move.to) { @has(move.to.move(move.heading)) }
  }
}

// Whether the route has been laid, and there are no side passages yet.
pub spec fn Passages.is_bare(self, route: [Move], exit: Cell) -> Bool {
  @grid.has(exit)
    and exit != @entrance
    and every move in route { @has(move) }
    and every _, approach in @moves { approach.astray == 0 }
}

// How many of the grid's moves aren't passages.
pub spec fn Passages.room_left(self) -> Int {
  claim result >= 0

  proof pigeonhole_in_range(
    @moves.keys(),
    move => 4 * (move.to.row * @grid.columns + move.to.column) + Int(move.heading),
    0,
    4 * @grid.columns * @grid.rows,
  )

  4 * @grid.columns * @grid.rows - @moves.size
}

// Opens a passage into fresh ground, or across a straight corridor. Returns false if it's neither.
pub fn Passages.dig(edit self, move: Move, is_route: Bool = false) -> Bool {
  claim result == old @can_dig(move)
  claim @extends(old self) and @moves.size == old @moves.size + (if result { 1 } else { 0 })
  claim every other: Move {
    @has(other) == ((old self).has(other) or (result and other == move))
  }

  claim if result {
    @moves[move].astray == (if is_route { 0 } else { old @astray_after(move) })
  }

  if not @can_dig(move) { return false }
  before = @leading_to(move)
  distance = if before is some(earlier) { @moves[earlier].distance + 1 } else { 1 }
  astray = if is_route { 0 } else { @astray_after(move) }
  @moves[move] = Approach { before, distance, astray }
  true
}
