// An echo starts at the entrance, and goes down every corridor at the same speed. Its `spread` is
// the number of steps that it has gone.
import ./false_turns { FalseTurn, Length }
import ./grid { Heading, Move }
import ./maze { Maze }
import ./passages { Passages }
import ./paths { Highlight, Thread }

// The spread at which it has filled the maze.
pub fn full_spread(maze: Maze) -> Int {
  maze.passages.moves.map((_, it) => it.distance).max() else 0
}

// The corridors that it has reached. If one false turn is `chosen`, it leaves the others blank.
pub fn highlights(
  maze: Maze,
  turns: [FalseTurn],
  spread: Int,
  chosen: FalseTurn?,
) -> List<Highlight> {
  passages = maze.passages
  var found = Length.all.map(length => {
    moves = turns
      .filter(turn => turn.length() == length and (chosen is none or chosen == turn))
      .flat_map(turn => turn.moves)
    Highlight { kind: length.class, thread: flood(passages, moves, 1, spread) }
  })

  found.push(Highlight {
    kind: "route",
    thread: Thread.along(passages, maze.route[..min(spread, maze.route.size)]),
  })

  if spread < full_spread(maze) {
    found.push(Highlight {
      kind: "front",
      thread: flood(passages, passages.moves.keys(), spread, spread),
    })
  }

  found
}

// Fills the passages whose distance from the entrance is in `nearest..=farthest`.
fn flood(passages: Passages, moves: [Move], nearest: Int, farthest: Int) -> Thread {
  var thread = Thread {}
  for move in moves {
    if not (nearest <= passages.moves[move].distance <= farthest) { continue }
    onward =
      Heading.all.filter(heading => passages.moves.get(move.to.move(heading))?.before == move)
    if onward.is_empty() { thread.add(passages, move, none) }
    for heading in onward { thread.add(passages, move, heading) }
  }

  thread
}
