// Where a solver can leave the route, and how far they can go wrong from there.
import ./grid { Move }
import ./maze { Maze }

// `fork` is how many steps along the route it branches off, and `reach` is how many steps it is
// from there to its `farthest` dead end. `moves` has all of its passages.
pub data FalseTurn { key first: Move, fork: Int, reach: Int, farthest: Move, moves: List<Move> }

// They're in the order that a solver comes to them.
pub fn false_turns(maze: Maze) -> List<FalseTurn> {
  on_route = Set.of(maze.route)
  var turns = List<FalseTurn>(), owners = Map<Move, Int>()

  // A passage is dug after the one that leads to it, so that one already has its owner.
  for move, approach in maze.passages.moves {
    if on_route.has(move) { continue }
    owner = if approach.before is some(before) {
      owners.get(before) else turns.size
    } else {
      turns.size
    }

    if owner == turns.size {
      turns.push(FalseTurn {
        first: move,
        fork: approach.distance - 1,
        reach: 0,
        farthest: move,
        moves: [],
      })
    }

    owners[move] = owner
    turns[owner].add(move, approach.distance)
  }

  turns.sorted_by(turn => turn.fork)
}

fn FalseTurn.add(edit self, move: Move, distance: Int) {
  @moves.push(move)
  if distance - @fork > @reach {
    @reach = distance - @fork
    @farthest = move
  }
}

pub table Length | label: Str   | class: Literal {
  short          | "1–4 steps"  | "short"
  middling       | "5–14"       | "middling"
  long           | "15 or more" | "long"
}

pub fn FalseTurn.length(self) -> Length {
  if @reach < 5 { :short } else if @reach < 15 { :middling } else { :long }
}
