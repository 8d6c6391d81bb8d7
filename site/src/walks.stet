// What a pencil can do in a set of passages, and the proofs that it has just one way to get
// anywhere. Nothing here runs on the page.
import ./grid { Cell, Move }
import ./passages { Passages }

// A walk starts at the entrance and passes through no wall. It goes straight on at a bridge, and
// doesn't turn right round, but nothing here stops it from going round a loop if there were one.
pub spec fn is_walk(passages: Passages, walk: [Move]) -> Bool {
  every i in 0..walk.size {
    passages.is_open(walk[i])
      and if i == 0 {
        walk[i].from() == passages.entrance
      } else {
        carries_on(passages, walk[i - 1], walk[i])
      }
  }
}

spec fn carries_on(passages: Passages, last: Move, next: Move) -> Bool {
  next.from() == last.to
    and next.heading != last.heading.opposite()
    and (next.heading == last.heading or not passages.is_bridge(last.to))
}

pub spec fn is_walk_to(passages: Passages, walk: [Move], cell: Cell) -> Bool {
  is_walk(passages, walk) and walk.size > 0 and walk[walk.size - 1].to == cell
}

// The passages that lead from the entrance to this one, and end with it.
pub spec fn way_to(passages: Passages, move: Move) -> [Move] {
  require passages.has(move)
  decreases passages.moves[move].distance

  if passages.moves[move].before is some(before) {
    way_to(passages, before) + [move]
  } else {
    [move]
  }
}

// Every passage can be walked to.
pub proof fn can_walk_to(passages: Passages, move: Move) {
  require passages.has(move)

  spec way = way_to(passages, move)
  claim is_walk(passages, way)
    and way.size == passages.moves[move].distance
    and way[way.size - 1] == move

  decreases passages.moves[move].distance

  if passages.moves[move].before is some(before) { can_walk_to(passages, before) }
}

// A walk is settled by its last move.
pub proof fn only_way_to(passages: Passages, walk: [Move]) {
  require is_walk(passages, walk) and walk.size > 0
  claim passages.has(walk[walk.size - 1]) and walk == way_to(passages, walk[walk.size - 1])

  if walk.size > 1 { only_way_to(passages, walk[..walk.size - 1]) }
}

// There's only one walk to any cell, unless it's a bridge, which has one for each level.
pub proof fn only_one_walk(passages: Passages, one: [Move], other: [Move], cell: Cell) {
  require is_walk_to(passages, one, cell) and is_walk_to(passages, other, cell)
  require not passages.is_bridge(cell)
  claim one == other

  // Each is settled by its last move, and just one passage enters the cell.
  only_way_to(passages, one)
  only_way_to(passages, other)
}

pub proof fn never_returns_to_the_entrance(passages: Passages, walk: [Move]) {
  require is_walk(passages, walk)
  claim every i in 0..walk.size { walk[i].to != passages.entrance } by {
    only_way_to(passages, walk[..i + 1])
  }
}
