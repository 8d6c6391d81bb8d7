// Draws a maze inside an <svg>.
import ./grid { Cell, Grid, Heading, sheet_height, sheet_width }
import ./maze { Maze }
import ./paths { Highlight, Thread }
import ./rings { rings }
import ./stroke { center_of }

pub view Picture(maze: Maze, highlights: [Highlight] = [], percent_grown: Int = 100) {
  live all_rings = rings(maze)

  // The inner rings have most of the cells, so growth starts slowly.
  live shown = 1 + (@all_rings.size - 1) * percent_grown * percent_grown / 10_000
  live corridors = @all_rings[..@shown].map(ring => ring.corridors).join("")
  live decks = @all_rings[..@shown].map(ring => ring.decks).join("")

  grid = maze.passages.grid

  <g class="maze" style.--pitch="{grid.pitch}px">
    <rect class="ground" width={sheet_width} height={sheet_height}/>
    <path class="walls" d={@corridors}/>
    <path class="floor" d={@corridors}/>
    for highlight in highlights {
      <path class="thread low {highlight.kind}" d={highlight.thread.low}/>
    }
    <path class="deck-shadow" d={@decks}/>
    <path class="deck-rails" d={@decks}/>
    <path class="deck" d={@decks}/>
    for highlight in highlights {
      <path class="thread glimpse {highlight.kind}" d={highlight.thread.low}/>
      <path class="thread high {highlight.kind}" d={highlight.thread.high}/>
    }
    <circle class="entrance" r="0.36" transform={in_cell(maze.passages.entrance, grid)}/>
    <polygon class="exit" points={star} transform={star_in(maze.exit, grid)}/>
  </g>
}

const star = "0,-.56 .17,-.23 .53,-.17 .27,.09 .33,.45 0,.28 -.33,.45 -.27,.09 -.53,-.17 -.17,-.23"

// The star's points reach out of its cell, so at the sheet's edge it has to be smaller.
fn star_in(cell: Cell, grid: Grid) -> Text {
  is_at_edge = Heading.all.any(side => not grid.has(cell.next(side)))
  in_cell(cell, grid) + if is_at_edge { " scale(0.8)" } else { "" }
}

// A transform for a shape that's measured in cells, from the middle of this one.
pub fn in_cell(cell: Cell, grid: Grid) -> Text {
  center = center_of(cell, grid)
  "translate({center.x} {center.y}) scale({grid.pitch})"
}

pub fn route_of(maze: Maze) -> Highlight {
  Highlight { kind: "route", thread: Thread.along(maze.passages, maze.route) }
}
