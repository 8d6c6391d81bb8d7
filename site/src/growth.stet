// Grows side passages from a route until they fill the grid. It can only dig by `Passages.dig`,
// so its choices decide how the maze looks, and can't add a second way through.
import json { Json }
import random { Rng }
import ./bends
import ./grid { Cell, Move, Turn }
import ./leash { Leash }
import ./openings { is_opening }
import ./passages { Passages }

// The same settings always grow the same maze round a line.
pub data Growth {
  seed: u32 = 1,
  has_decoy_bridges: Bool = true,
  has_short_false_turns: Bool = false,
}

Growth is Json

// About one step of the route in this many starts a false turn.
const steps_per_false_turn = 3

// A side passage that comes up against a straight corridor crosses it this often.
const bridge_chance = 0.45

type Digger { exit: Cell, turns: List<Turn>, has_decoy_bridges: Bool, leash: Leash, rng: Rng }

pub fn fill(edit passages: Passages, route: [Move], exit: Cell, growth: Growth) {
  proved require passages.is_bare(route, exit)
    and passages.is_dug(exit)
    and passages.has_whole_bridges()
  claim if growth.has_short_false_turns { leash.has_short_false_turns(passages, route, exit) }
  claim keeps(passages, old passages, exit) and passages.has_whole_bridges()
  claim every cell: Cell {
    if passages.grid.has(cell) { passages.is_dug(cell) }
  }

  var rng = random.new(growth.seed)
  var digger = Digger {
    exit,
    turns: bends.turns_of(route),
    has_decoy_bridges: growth.has_decoy_bridges,
    leash: if growth.has_short_false_turns {
      Leash.for_route(passages, route, exit, edit rng)
    } else {
      Leash {}
    },
    rng,
  }

  on_route = Set.of(route.map(move => move.to) + [passages.entrance])
  spec first = digger

  // The false turns each get a start first. It's a short one, or one would wall in the others.
  forks = digger.leash.allowed_openings(passages).filter(move => move.from() != exit)
  count = min(forks.size, route.size.ceil_div(steps_per_false_turn))
  digger.wander_from_each(edit passages, digger.rng.sample(forks, count), passages.grid.columns / 3)

  // Those then branch to fill the rest. The route only gets more forks for the pockets that it
  // has walled in, or that the leash keeps the others from, since a row of stubs along it would
  // give it away.
  loop {
    // Each round leaves the bridges whole, and digs at least one passage.
    invariant digger.is_ready(passages)
      and digger.has_rules_of(first)
      and keeps(passages, old passages, exit)
    decreases passages.room_left()

    remaining = digger.leash.allowed_openings(passages)
    if remaining.is_empty() { break }
    var starts = remaining.filter(move => not on_route.has(move.from()))
    if starts.is_empty() {
      starts.push(remaining.first_where(move => move.from() != exit) else remaining[0])
    }

    digger.rng.shuffle(edit starts)
    digger.wander_from_each(edit passages, starts, passages.grid.columns)
  }

  proof leash.stays_fed(digger.leash, passages, old passages)
  prove every cell: Cell {
    if passages.grid.has(cell) { passages.is_dug(cell) }
  } by {
    if passages.grid.has(cell) {
      if growth.has_short_false_turns {
        leash.is_dug_within_the_leash(digger.leash, passages, cell)
      } else {
        openings.is_dug_without_openings(passages, cell)
      }
    }
  }
}

// This holds before and after each corridor is dug.
spec fn Digger.is_ready(self, passages: Passages) -> Bool {
  passages.is_dug(@exit) and passages.has_whole_bridges() and @leash.is_obeyed_by(passages)
}

spec fn Digger.has_rules_of(self, earlier: Digger) -> Bool {
  @exit == earlier.exit and identical(@leash, earlier.leash)
}

// Digging keeps the passages that there were, and takes none across the exit.
spec fn keeps(passages: Passages, earlier: Passages, exit: Cell) -> Bool {
  adds_side_passages(passages, earlier) and passages.is_bridge(exit) == earlier.is_bridge(exit)
}

spec fn adds_side_passages(passages: Passages, earlier: Passages) -> Bool {
  passages.extends(earlier) and every move, approach in passages.moves {
    approach.astray > 0 or earlier.moves.get(move)?.astray == 0
  }
}

fn Digger.wander_from_each(edit self, edit passages: Passages, starts: [Move], length: Size) {
  proved require @is_ready(passages) and every start in starts { @leash.may_open(passages, start) }
  claim @has_rules_of(old self) and keeps(passages, old passages, @exit) and @is_ready(passages)
  claim starts.is_empty() or passages.moves.size > old passages.moves.size

  for i, start in starts {
    invariant @has_rules_of(old self)
      and keeps(passages, old passages, @exit)
      and @is_ready(passages)
    invariant passages.moves.size > old passages.moves.size
      or (i == 0 and identical(passages, old passages) and identical(self, old self))

    if @leash.may_open(passages, start) { @wander(edit passages, start, length) }
  }
}

// Digs one corridor that bends as the route does, wherever it has the room.
fn Digger.wander(edit self, edit passages: Passages, start: Move, length: Size) {
  proved require @is_ready(passages) and @leash.may_open(passages, start)
  claim @has_rules_of(old self) and keeps(passages, old passages, @exit) and @is_ready(passages)
  claim passages.moves.size > old passages.moves.size

  @dig_opening(edit passages, start)
  var tip = start
  for wanted in bends.excerpt(@turns, length, edit @rng) {
    invariant @has_rules_of(old self)
      and keeps(passages, old passages, @exit)
      and @is_ready(passages)
    invariant is_tip(passages, tip) and passages.moves.size > old passages.moves.size

    tip = @choose(passages, tip, wanted) else return
    if passages.is_dug(tip.to) {
      @dig_bridge(edit passages, tip)
      tip = tip.to.move(tip.heading)
    } else {
      @dig_opening(edit passages, tip)
    }
  }
}

// A corridor can go on from its tip in any direction.
spec fn is_tip(passages: Passages, move: Move) -> Bool {
  passages.has(move) and not passages.is_bridge(move.to)
}

fn Digger.dig_opening(self, edit passages: Passages, move: Move) {
  proved require @is_ready(passages) and @leash.may_open(passages, move)
  claim keeps(passages, old passages, @exit) and @is_ready(passages)
  claim is_tip(passages, move) and passages.moves.size > old passages.moves.size
  claim never panics

  proof openings.an_opening_can_be_dug(passages, move)
  @dig(edit passages, move)
}

fn Digger.dig_bridge(self, edit passages: Passages, move: Move) {
  proved require @is_ready(passages)
    and @can_bridge(passages, move)
    and passages.is_dug(move.from())
    and not passages.is_bridge(move.from())
  claim keeps(passages, old passages, @exit) and @is_ready(passages)
  claim is_tip(passages, move.to.move(move.heading))
  claim never panics

  beyond = move.to.move(move.heading)
  spec steps = passages.astray_after(move)
  @dig(edit passages, move)
  prove passages.leading_to(beyond) == move and passages.astray_after(beyond) == steps + 1
  prove not passages.is_dug(beyond.to)
  @dig(edit passages, beyond)
}

fn Digger.dig(self, edit passages: Passages, move: Move) {
  proved require passages.can_dig(move) and @leash.allows(move.to, passages.astray_after(move))
  proved require @leash.is_obeyed_by(passages)
  claim @leash.is_obeyed_by(passages) and adds_side_passages(passages, old passages)
  claim passages.moves.size > old passages.moves.size
    and passages.moves.get(move)?.astray == old passages.astray_after(move)
  claim every other: Move {
    passages.has(other) == ((old passages).has(other) or other == move)
  }

  claim never panics

  if not passages.dig(move) { panic("a side passage chose a move that can't be dug") }
}

// The next move after `tip`, or none if it's boxed in.
fn Digger.choose(edit self, passages: Passages, tip: Move, wanted: Turn) -> Move? {
  claim @has_rules_of(old self)
  claim if result is some(move) {
    move.from() == tip.to and (@leash.may_open(passages, move) or @can_bridge(passages, move))
  }

  may_cross = @has_decoy_bridges and @rng.chance(bridge_chance)
  bends.preferring(wanted, edit @rng)
    .map(turn => tip.to.move(tip.heading.turned(turn)))
    .first_where(
      move => @leash.may_open(passages, move) or (may_cross and @can_bridge(passages, move))
    )
}

// A bridge needs fresh ground beyond it, and a corridor that runs right through underneath.
fn Digger.can_bridge(self, passages: Passages, move: Move) -> Bool {
  below = passages.way_into(move.to) else return false
  move.to != @exit
    and passages.can_cross(move)
    and passages.has(below.to.move(below.heading))
    and is_opening(passages, move.to.move(move.heading))
    and @leash.allows(move.to, passages.astray_after(move))
    and @leash.allows(move.to.next(move.heading), passages.astray_after(move) + 1)
}
