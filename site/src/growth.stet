// Grows side passages from a route until they fill the grid. It can only dig by `Passages.dig`,
// so its choices decide how the maze looks, and can't add a second way through.
import json { Json }
import random { Rng }
import ./bends
import ./distances { steps_round_exit }
import ./grid { Cell, Grid, Heading, Move, Turn }
import ./leash { Leash }
import ./passages { Passages }

// The same settings always grow the same maze round a line.
pub data Growth {
  seed: u32 = 1,
  has_decoy_bridges: Bool = true,
  has_short_false_turns: Bool = false,
}

Growth is Json

// About one step of the route in this many starts a false turn.
const steps_per_false_turn = 3

// A side passage that comes up against a straight corridor crosses it this often.
const bridge_chance = 0.45

type Digger { exit: Cell, turns: List<Turn>, has_decoy_bridges: Bool, leash: Leash, rng: Rng }

pub fn fill(edit passages: Passages, route: [Move], exit: Cell, growth: Growth) {
  proved require is_bare(passages, route, exit)
    and passages.is_dug(exit)
    and passages.has_whole_bridges()
  claim if growth.has_short_false_turns { has_short_false_turns(passages, route, exit) }
  claim keeps(passages, old passages, exit) and passages.has_whole_bridges()
  claim every cell: Cell {
    if passages.grid.has(cell) { passages.is_dug(cell) }
  }

  var rng = random.new(growth.seed)
  var digger = Digger {
    exit,
    turns: bends.turns_of(route),
    has_decoy_bridges: growth.has_decoy_bridges,
    leash: if growth.has_short_false_turns {
      short_leash(passages, route, exit, edit rng)
    } else {
      Leash {}
    },
    rng,
  }

  on_route = Set.of(route.map(move => move.to) + [passages.entrance])
  spec first = digger

  // The false turns each get a start first. It's a short one, or one would wall in the others.
  forks = digger.openings(passages).filter(move => move.from() != exit)
  count = min(forks.size, route.size.ceil_div(steps_per_false_turn))
  digger.wander_from_each(edit passages, digger.rng.sample(forks, count), passages.grid.columns / 3)

  // Those then branch to fill the rest. The route only gets more forks for the pockets that it
  // has walled in, or that the leash keeps the others from, since a row of stubs along it would
  // give it away.
  loop {
    // Each round leaves the bridges whole, and digs at least one passage.
    invariant digger.is_ready(passages)
      and digger.has_rules_of(first)
      and keeps(passages, old passages, exit)
    decreases passages.room_left()

    remaining = digger.openings(passages)
    if remaining.is_empty() { break }
    var starts = remaining.filter(move => not on_route.has(move.from()))
    if starts.is_empty() {
      starts.push(remaining.first_where(move => move.from() != exit) else remaining[0])
    }

    digger.rng.shuffle(edit starts)
    digger.wander_from_each(edit passages, starts, passages.grid.columns)
  }

  proof stays_fed(digger.leash, passages, old passages)
  prove every cell: Cell {
    if passages.grid.has(cell) { passages.is_dug(cell) }
  } by {
    if passages.grid.has(cell) {
      if growth.has_short_false_turns {
        is_dug_within_the_leash(digger, passages, cell)
      } else {
        is_dug_without_openings(passages, cell)
      }
    }
  }
}

// No passage is more than 14 steps down a false turn, unless there's no shorter way to it.
pub spec fn has_short_false_turns(passages: Passages, route: [Move], exit: Cell) -> Bool {
  every move, approach in passages.moves {
    is_short(approach.astray, move.to, passages.entrance, route, exit)
  }
}

// A false turn could start from any cell of the route but the exit.
spec fn is_short(steps: Int, cell: Cell, entrance: Cell, route: [Move], exit: Cell) -> Bool {
  steps <= 14
    or (steps <= steps_round_exit(entrance, cell, exit) and every move in route {
      move.to == exit or steps <= steps_round_exit(move.to, cell, exit)
    })
}

fn short_leash(passages: Passages, route: [Move], exit: Cell, edit rng: Rng) -> Leash {
  proved require is_bare(passages, route, exit)
  claim is_short_leash(result, passages.grid, passages.entrance, route, exit)
  claim feeds_all_fresh_ground(result, passages)

  forks = ([passages.entrance] + route.map(move => move.to)).filter(cell => cell != exit)
  prove forks.has(passages.entrance)
    and every move in route { move.to == exit or forks.has(move.to) }
  prove every fork in forks { passages.is_dug(fork) }
  Leash.short(passages.grid, forks, exit, edit rng)
}

spec fn is_short_leash(
  leash: Leash,
  grid: Grid,
  entrance: Cell,
  route: [Move],
  exit: Cell,
) -> Bool {
  every cell: Cell {
    if grid.has(cell) {
      leash.limits.get(cell) is some(limit)
        and limit >= 0
        and is_short(limit, cell, entrance, route, exit)
    }
  }
}

spec fn feeds_all_fresh_ground(leash: Leash, passages: Passages) -> Bool {
  every cell: Cell {
    if passages.grid.has(cell) { passages.is_dug(cell) or leash.is_fed(passages.grid, cell) }
  }
}

proof fn stays_fed(leash: Leash, passages: Passages, earlier: Passages) {
  require passages.extends(earlier)
  claim if feeds_all_fresh_ground(leash, earlier) { feeds_all_fresh_ground(leash, passages) }
}

// The route has been laid, and there are no side passages yet.
spec fn is_bare(passages: Passages, route: [Move], exit: Cell) -> Bool {
  passages.grid.has(exit)
    and exit != passages.entrance
    and every move in route { passages.has(move) }
    and every _, approach in passages.moves { approach.astray == 0 }
}

// This holds before and after each corridor is dug.
spec fn Digger.is_ready(self, passages: Passages) -> Bool {
  passages.is_dug(@exit) and passages.has_whole_bridges() and @is_obeyed(passages)
}

spec fn Digger.is_obeyed(self, passages: Passages) -> Bool {
  every move, approach in passages.moves { @leash.allows(move.to, approach.astray) }
}

spec fn Digger.has_rules_of(self, earlier: Digger) -> Bool {
  @exit == earlier.exit and identical(@leash, earlier.leash)
}

// Digging keeps the passages that there were, and takes none across the exit.
spec fn keeps(passages: Passages, earlier: Passages, exit: Cell) -> Bool {
  adds_side_passages(passages, earlier) and passages.is_bridge(exit) == earlier.is_bridge(exit)
}

spec fn adds_side_passages(passages: Passages, earlier: Passages) -> Bool {
  passages.extends(earlier) and every move, approach in passages.moves {
    approach.astray > 0 or earlier.moves.get(move)?.astray == 0
  }
}

fn is_opening(passages: Passages, move: Move) -> Bool {
  passages.grid.has(move.to) and not passages.is_dug(move.to) and passages.is_dug(move.from())
}

// Every move that leads from a corridor into fresh ground.
fn openings(passages: Passages) -> List<Move> {
  claim every move: Move { result.has(move) == is_opening(passages, move) }

  var found = List<Move>()
  for row in 0..passages.grid.rows {
    for column in 0..passages.grid.columns {
      // It has found the openings into every cell that comes before this one.
      invariant every move: Move {
        found.has(move)
          == (is_opening(passages, move)
            and (move.to.row < row or (move.to.row == row and move.to.column < column)))
      }

      found.append(openings_into(passages, Cell { column, row }))
    }
  }

  found
}

fn openings_into(passages: Passages, to: Cell) -> List<Move> {
  claim every move: Move {
    result.has(move) == (move.to == to and is_opening(passages, move))
  }

  if passages.is_dug(to) { return [] }
  Heading.all.map(heading => Move { to, heading }).filter(move => is_opening(passages, move))
}

// If a cell were fresh ground, there'd be an opening somewhere between it and the entrance.
proof fn is_dug_without_openings(passages: Passages, cell: Cell) {
  require passages.grid.has(cell) and every move: Move { not is_opening(passages, move) }
  claim passages.is_dug(cell)
  decreases (cell.column - passages.entrance.column).abs()
    + (cell.row - passages.entrance.row).abs()

  entrance = passages.entrance
  if cell == entrance { return }
  heading: Heading = if cell.column > entrance.column {
    :east
  } else if cell.column < entrance.column {
    :west
  } else if cell.row > entrance.row {
    :south
  } else {
    :north
  }

  move = Move { to: cell, heading }
  is_dug_without_openings(passages, move.from())
}

// If a cell were fresh ground, it could be dug from its neighbor with the lower limit, or else that
// neighbor would be fresh ground too. Limits can't go on getting lower.
proof fn is_dug_within_the_leash(digger: Digger, passages: Passages, cell: Cell) {
  require passages.grid.has(cell) and digger.is_ready(passages)
  require every move: Move { not digger.may_open(passages, move) }
  require feeds_all_fresh_ground(digger.leash, passages)
  claim passages.is_dug(cell)
  decreases max(digger.leash.limits.get(cell) else 0, 0)

  prove every heading: Heading {
    if digger.leash.is_fed_by(passages.grid, cell, cell.next(heading)) { passages.is_dug(cell) }
  } by {
    if digger.leash.is_fed_by(passages.grid, cell, cell.next(heading)) {
      is_dug_within_the_leash(digger, passages, cell.next(heading))
      prove not digger.may_open(passages, cell.move(heading).reversed())
    }
  }
}

// The openings that the leash allows.
fn Digger.openings(self, passages: Passages) -> List<Move> {
  claim every move in result { @may_open(passages, move) }
  claim if result.is_empty() {
    every move: Move { not @may_open(passages, move) }
  }

  openings(passages).filter(move => @may_open(passages, move))
}

fn Digger.wander_from_each(edit self, edit passages: Passages, starts: [Move], length: Size) {
  proved require @is_ready(passages) and every start in starts { @may_open(passages, start) }
  claim @has_rules_of(old self) and keeps(passages, old passages, @exit) and @is_ready(passages)
  claim starts.is_empty() or passages.moves.size > old passages.moves.size

  for i, start in starts {
    invariant @has_rules_of(old self)
      and keeps(passages, old passages, @exit)
      and @is_ready(passages)
    invariant passages.moves.size > old passages.moves.size
      or (i == 0 and identical(passages, old passages) and identical(self, old self))

    if @may_open(passages, start) { @wander(edit passages, start, length) }
  }
}

// Digs one corridor that bends as the route does, wherever it has the room.
fn Digger.wander(edit self, edit passages: Passages, start: Move, length: Size) {
  proved require @is_ready(passages) and @may_open(passages, start)
  claim @has_rules_of(old self) and keeps(passages, old passages, @exit) and @is_ready(passages)
  claim passages.moves.size > old passages.moves.size

  @dig_opening(edit passages, start)
  var tip = start
  for wanted in bends.excerpt(@turns, length, edit @rng) {
    invariant @has_rules_of(old self)
      and keeps(passages, old passages, @exit)
      and @is_ready(passages)
    invariant is_tip(passages, tip) and passages.moves.size > old passages.moves.size

    tip = @choose(passages, tip, wanted) else return
    if passages.is_dug(tip.to) {
      @dig_bridge(edit passages, tip)
      tip = tip.to.move(tip.heading)
    } else {
      @dig_opening(edit passages, tip)
    }
  }
}

// A corridor can go on from its tip in any direction.
spec fn is_tip(passages: Passages, move: Move) -> Bool {
  passages.has(move) and not passages.is_bridge(move.to)
}

fn Digger.dig_opening(self, edit passages: Passages, move: Move) {
  proved require @is_ready(passages) and @may_open(passages, move)
  claim keeps(passages, old passages, @exit) and @is_ready(passages)
  claim is_tip(passages, move) and passages.moves.size > old passages.moves.size
  claim never panics

  proof an_opening_can_be_dug(passages, move)
  @dig(edit passages, move)
}

fn Digger.dig_bridge(self, edit passages: Passages, move: Move) {
  proved require @is_ready(passages)
    and @can_bridge(passages, move)
    and passages.is_dug(move.from())
    and not passages.is_bridge(move.from())
  claim keeps(passages, old passages, @exit) and @is_ready(passages)
  claim is_tip(passages, move.to.move(move.heading))
  claim never panics

  beyond = move.to.move(move.heading)
  spec steps = passages.astray_after(move)
  @dig(edit passages, move)
  prove passages.leading_to(beyond) == move and passages.astray_after(beyond) == steps + 1
  prove not passages.is_dug(beyond.to)
  @dig(edit passages, beyond)
}

fn Digger.dig(self, edit passages: Passages, move: Move) {
  proved require passages.can_dig(move) and @leash.allows(move.to, passages.astray_after(move))
  proved require @is_obeyed(passages)
  claim @is_obeyed(passages) and adds_side_passages(passages, old passages)
  claim passages.moves.size > old passages.moves.size
    and passages.moves.get(move)?.astray == old passages.astray_after(move)
  claim every other: Move {
    passages.has(other) == ((old passages).has(other) or other == move)
  }

  claim never panics

  if not passages.dig(move) { panic("a side passage chose a move that can't be dug") }
}

// No opening leads off the side of a bridge, since a whole one has corridors on all four sides.
proof fn an_opening_can_be_dug(passages: Passages, move: Move) {
  require passages.has_whole_bridges() and is_opening(passages, move)
  claim passages.can_dig(move)

  prove not passages.has(move.reversed())
}

// The next move after `tip`, or none if it's boxed in.
fn Digger.choose(edit self, passages: Passages, tip: Move, wanted: Turn) -> Move? {
  claim @has_rules_of(old self)
  claim if result is some(move) {
    move.from() == tip.to and (@may_open(passages, move) or @can_bridge(passages, move))
  }

  may_cross = @has_decoy_bridges and @rng.chance(bridge_chance)
  bends.preferring(wanted, edit @rng)
    .map(turn => tip.to.move(tip.heading.turned(turn)))
    .first_where(move => @may_open(passages, move) or (may_cross and @can_bridge(passages, move)))
}

fn Digger.may_open(self, passages: Passages, move: Move) -> Bool {
  is_opening(passages, move) and @leash.allows(move.to, passages.astray_after(move))
}

// A bridge needs fresh ground beyond it, and a corridor that runs right through underneath.
fn Digger.can_bridge(self, passages: Passages, move: Move) -> Bool {
  below = passages.way_into(move.to) else return false
  move.to != @exit
    and passages.can_cross(move)
    and passages.has(below.to.move(below.heading))
    and is_opening(passages, move.to.move(move.heading))
    and @leash.allows(move.to, passages.astray_after(move))
    and @leash.allows(move.to.next(move.heading), passages.astray_after(move) + 1)
}
