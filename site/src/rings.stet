// A maze's drawing, sorted into rings by distance from the route, so that it can be seen to grow.
import ./false_turns { false_turns }
import ./grid { Cell }
import ./maze { Maze }
import ./paths

// Both are SVG path data.
pub data Ring { corridors: Text = "", decks: Text = "" }

// The first ring is the route, the second is the cells one step off it, and so on.
pub fn rings(maze: Maze) -> List<Ring> {
  passages = maze.passages
  depths = steps_off_route(maze)
  var found = List.filled((depths.values().max() else 0) + 1, Ring {})
  for cell, depth in depths { found[depth].corridors.add(paths.corridor(passages, cell)) }
  for move, _ in passages.moves {
    if paths.is_on_deck(passages, move) {
      found[depths[move.to]].decks.add(paths.deck(passages.grid, move))
    }
  }

  found
}

// A bridge goes by whichever of its levels is nearer.
fn steps_off_route(maze: Maze) -> Map<Cell, Int> {
  var depths = Map.of([maze.passages.entrance] + maze.route.map(move => move.to), cell => (cell, 0))
  for turn in false_turns(maze) {
    for move in turn.moves {
      depth = maze.passages.moves[move].distance - turn.fork
      depths[move.to] = min(depth, depths.get(move.to) else depth)
    }
  }

  depths
}
