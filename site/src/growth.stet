// Grows side passages from a route until they fill the grid. It can only dig by `Passages.dig`,
// so its choices decide how the maze looks, and can't add a second way through.
import json { Json }
import random { Rng }
import ./bends
import ./grid { Cell, Heading, Move, Turn }
import ./leash { Leash }
import ./passages { Passages }

// The same settings always grow the same maze round a line.
pub data Growth {
  seed: u32 = 1,
  has_decoy_bridges: Bool = true,
  has_short_false_turns: Bool = false,
}

Growth is Json

// About one step of the route in this many starts a false turn.
const steps_per_false_turn = 3

// A side passage that comes up against a straight corridor crosses it this often.
const bridge_chance = 0.45

type Digger { exit: Cell, turns: List<Turn>, has_decoy_bridges: Bool, leash: Leash, rng: Rng }

pub fn fill(edit passages: Passages, route: [Move], exit: Cell, growth: Growth) {
  proved require is_ready(passages, exit)
  claim keeps(passages, old passages, exit) and passages.has_whole_bridges()
  claim every cell: Cell {
    if passages.grid.has(cell) { passages.is_dug(cell) }
  }

  var rng = random.new(growth.seed)
  var digger = Digger {
    exit,
    turns: bends.turns_of(route),
    has_decoy_bridges: growth.has_decoy_bridges,
    leash: if growth.has_short_false_turns {
      Leash.short(passages.grid, route.map(move => move.from()), exit, edit rng)
    } else {
      Leash {}
    },
    rng,
  }

  on_route = Set.of(route.map(move => move.to) + [passages.entrance])

  // The false turns each get a start first. It's a short one, or one would wall in the others.
  forks = openings(passages).filter(move => move.from() != exit)
  count = min(forks.size, route.size.ceil_div(steps_per_false_turn))
  digger.wander_from_each(edit passages, digger.rng.sample(forks, count), passages.grid.columns / 3)

  // Those then branch to fill the rest. The route only gets more forks for the pockets that it
  // has walled in, since a row of stubs along it would give it away.
  loop {
    // Each round leaves the bridges whole, and digs at least one passage.
    invariant is_ready(passages, exit) and digger.exit == exit
    decreases passages.room_left()

    remaining = openings(passages).filter(move => digger.may_open(passages, move))
    if remaining.is_empty() { break }
    var starts = remaining.filter(move => not on_route.has(move.from()))
    if starts.is_empty() {
      starts.push(remaining.first_where(move => move.from() != exit) else remaining[0])
    }

    digger.rng.shuffle(edit starts)
    digger.wander_from_each(edit passages, starts, passages.grid.columns)
  }

  prove every cell: Cell {
    if passages.grid.has(cell) { passages.is_dug(cell) }
  } by {
    if passages.grid.has(cell) { is_dug_without_openings(passages, cell) }
  }
}

// This holds before and after each corridor is dug.
spec fn is_ready(passages: Passages, exit: Cell) -> Bool {
  passages.is_dug(exit) and passages.has_whole_bridges()
}

// Digging keeps the passages that there were, and takes none across the exit.
spec fn keeps(passages: Passages, earlier: Passages, exit: Cell) -> Bool {
  passages.extends(earlier) and passages.is_bridge(exit) == earlier.is_bridge(exit)
}

fn is_opening(passages: Passages, move: Move) -> Bool {
  passages.grid.has(move.to) and not passages.is_dug(move.to) and passages.is_dug(move.from())
}

// Every move that leads from a corridor into fresh ground.
fn openings(passages: Passages) -> List<Move> {
  claim every move in result { is_opening(passages, move) }
  claim if result.is_empty() {
    every move: Move { not is_opening(passages, move) }
  }

  var found = List<Move>()
  for row in 0..passages.grid.rows {
    // If it has found none yet, the rows above have none.
    invariant if found.is_empty() {
      every move: Move {
        if is_opening(passages, move) { move.to.row >= row }
      }
    }

    for column in 0..passages.grid.columns {
      invariant if found.is_empty() {
        every move: Move {
          if is_opening(passages, move) {
            move.to.row > row or (move.to.row == row and move.to.column >= column)
          }
        }
      }

      found.append(openings_into(passages, Cell { column, row }))
    }
  }

  found
}

fn openings_into(passages: Passages, to: Cell) -> List<Move> {
  claim every move in result { is_opening(passages, move) }
  claim if result.is_empty() {
    every move: Move {
      if move.to == to { not is_opening(passages, move) }
    }
  }

  if passages.is_dug(to) { return [] }
  Heading.all.map(heading => Move { to, heading }).filter(move => is_opening(passages, move))
}

// If a cell were fresh ground, there'd be an opening somewhere between it and the entrance.
proof fn is_dug_without_openings(passages: Passages, cell: Cell) {
  require passages.grid.has(cell) and every move: Move { not is_opening(passages, move) }
  claim passages.is_dug(cell)
  decreases (cell.column - passages.entrance.column).abs()
    + (cell.row - passages.entrance.row).abs()

  entrance = passages.entrance
  if cell == entrance { return }
  heading: Heading = if cell.column > entrance.column {
    :east
  } else if cell.column < entrance.column {
    :west
  } else if cell.row > entrance.row {
    :south
  } else {
    :north
  }

  move = Move { to: cell, heading }
  is_dug_without_openings(passages, move.from())
}

fn Digger.wander_from_each(edit self, edit passages: Passages, starts: [Move], length: Size) {
  proved require is_ready(passages, @exit) and every start in starts { is_opening(passages, start) }
  claim @exit == old @exit and keeps(passages, old passages, @exit) and is_ready(passages, @exit)
  claim starts.is_empty() or passages.moves.size > old passages.moves.size

  for i, start in starts {
    invariant @exit == old @exit
      and keeps(passages, old passages, @exit)
      and is_ready(passages, @exit)
    invariant passages.moves.size > old passages.moves.size
      or (i == 0 and identical(passages, old passages))

    if @may_open(passages, start) { @wander(edit passages, start, length) }
  }
}

// Digs one corridor that bends as the route does, wherever it has the room.
fn Digger.wander(edit self, edit passages: Passages, start: Move, length: Size) {
  proved require is_ready(passages, @exit) and is_opening(passages, start)
  claim @exit == old @exit and keeps(passages, old passages, @exit) and is_ready(passages, @exit)
  claim passages.moves.size > old passages.moves.size

  @dig_opening(edit passages, start)
  var tip = start
  for wanted in bends.excerpt(@turns, length, edit @rng) {
    invariant @exit == old @exit
      and keeps(passages, old passages, @exit)
      and is_ready(passages, @exit)
    invariant is_tip(passages, tip) and passages.moves.size > old passages.moves.size

    tip = @choose(passages, tip, wanted) else return
    if passages.is_dug(tip.to) {
      @dig_bridge(edit passages, tip)
      tip = tip.to.move(tip.heading)
    } else {
      @dig_opening(edit passages, tip)
    }
  }
}

// A corridor can go on from its tip in any direction.
spec fn is_tip(passages: Passages, move: Move) -> Bool {
  passages.has(move) and not passages.is_bridge(move.to)
}

fn Digger.dig_opening(self, edit passages: Passages, move: Move) {
  proved require is_ready(passages, @exit) and is_opening(passages, move)
  claim keeps(passages, old passages, @exit) and is_ready(passages, @exit)
  claim is_tip(passages, move) and passages.moves.size > old passages.moves.size
  claim never panics

  proof an_opening_can_be_dug(passages, move)
  if not passages.dig(move) { panic("a side passage chose a move that can't be dug") }
}

fn Digger.dig_bridge(self, edit passages: Passages, move: Move) {
  proved require is_ready(passages, @exit)
    and @can_bridge(passages, move)
    and passages.is_dug(move.from())
    and not passages.is_bridge(move.from())
  claim keeps(passages, old passages, @exit) and is_ready(passages, @exit)
  claim is_tip(passages, move.to.move(move.heading))
  claim never panics

  if not (passages.dig(move) and passages.dig(move.to.move(move.heading))) {
    panic("a side passage chose a bridge that can't be dug")
  }
}

// No opening leads off the side of a bridge, since a whole one has corridors on all four sides.
proof fn an_opening_can_be_dug(passages: Passages, move: Move) {
  require passages.has_whole_bridges() and is_opening(passages, move)
  claim passages.can_dig(move)

  prove not passages.has(move.reversed())
}

// The next move after `tip`, or none if it's boxed in.
fn Digger.choose(edit self, passages: Passages, tip: Move, wanted: Turn) -> Move? {
  claim @exit == old @exit
  claim if result is some(move) {
    move.from() == tip.to and (@may_open(passages, move) or @can_bridge(passages, move))
  }

  may_cross = @has_decoy_bridges and @rng.chance(bridge_chance)
  bends.preferring(wanted, edit @rng)
    .map(turn => tip.to.move(tip.heading.turned(turn)))
    .first_where(move => @may_open(passages, move) or (may_cross and @can_bridge(passages, move)))
}

fn Digger.may_open(self, passages: Passages, move: Move) -> Bool {
  is_opening(passages, move) and @leash.allows(move.to, passages.astray_after(move))
}

// A bridge needs fresh ground beyond it, and a corridor that runs right through underneath.
fn Digger.can_bridge(self, passages: Passages, move: Move) -> Bool {
  below = passages.way_into(move.to) else return false
  move.to != @exit
    and passages.can_cross(move)
    and passages.has(below.to.move(below.heading))
    and is_opening(passages, move.to.move(move.heading))
    and @leash.allows(move.to, passages.astray_after(move))
    and @leash.allows(move.to.next(move.heading), passages.astray_after(move) + 1)
}
