# The Line Becomes a Maze

Draw a secret picture in one stroke, and a maze grows around it with your line as the only way through. It's a web page with no server, written in Stet. Stet's pages are experimental, and this one has been tried only in Chromium.

1. **Draw** on the sheet with a mouse, a finger or a pen, or borrow a shape or an initial. Choose one of four grids, and regrow the side passages until you like them. Ctrl+Z undoes a change, and the drawing is kept in your browser.
2. **Echo** sends a wave through the corridors, and shows how many steps each false turn leads.
3. **Solve** lets you try it, by dragging or with the arrow keys.
4. **Print** gives the puzzle on one sheet and the answer on another, with your title and message. It also copies a link, for a friend to solve the puzzle on their screen.

To run it, with Node 22.15 or later:

    stet run --watch    # serves it, and prints the address
    stet prove          # proves the claims
    stet test           # runs the tests, many of which need Chromium
    stet release        # writes the site to site/dist

## The rules that it keeps

There's exactly one route from the entrance to the exit, and it follows the fitted stroke. Every cell can be reached. Where the stroke is too crowded for the grid, the page rings the spot, makes no maze, and asks for a redraw.

**Proved,** for every maze that the page can hold, including one from a link:

- One walk leads from the entrance to the exit, and no other does. A walk crosses no wall, goes straight on at a bridge, and never turns right round (maze.stet, walks.stet).
- That walk is, step for step, the line that the maze was grown around.
- Every cell of the grid can be walked to from the entrance.
- A step of the solver's pencil never takes its trail through a wall or off the side of a bridge (pencil.stet).

**Only tested:**

- Fitting. The line follows the stroke in order and within two cells of it, crossings become bridges, and scribbles are marked where they are.
- That a fitted line does get a maze, and that growing it comes to an end. The proofs are about the mazes that are made.
- That side passages run straight round a boxy line and wind round a wiggly one, and that none stops on a bridge.
- The echo's distances, and all that's drawn or printed. Page tests read the corridors back from the SVG, solve them with code of their own, and compare that with the route, the echo and the answer sheet.
- Undo, saving, links, and gestures that are interrupted.

That the two sheets come out on separate pages was checked by hand, in a PDF.

## Where the brief was silent

- The entrance (a dot) and the exit (a star) are at the stroke's own ends, so no tail spoils the picture.
- A stroke is nudged to make room before it's called crowded. A line that's gone over twice becomes two corridors side by side, and a sharp tip or a tiny loop may be trimmed. Ink within half a cell of the sheet's edge counts as being half a cell in.
- The fitter is a search with a budget, so it may ring a tight spot that a cleverer one could have fitted. It offers a finer grid if it finds one that works.
- Side passages have bridges too, so that the line's own don't give it away. "Decoy bridges" turns those off.
- A tap doesn't replace the drawing. A line needs three steps, and the pen runs dry after enough ink to fill the finest grid.
- A link doesn't show the answer, but it isn't encrypted: the route is spelled out in it.

## The code

It's all in site/src. Files in the first three rows have no vars or views.

| Job | Files |
|-|-|
| From a stroke to a line | pen, stencils, stroke, track, tracer, fit, spots |
| From a line to a maze | grid, passages, walks, bends, growth, maze |
| From a maze to what's shown | paths, rings, false_turns, echo, pencil, gift |
| What's saved | studio, card |
| Views | app, workshop, the four `_step` files, gift_page, board, draw_board, verdict, picture, sheets, motion |

It uses Stet's look, icons, tabs, toasts, tooltips, shortcuts and extra/undo. It leaves extra/zoomable, since that pans on a drag, and a drag here draws or solves. It has no dialog, since Undo takes the place of "Are you sure?".
