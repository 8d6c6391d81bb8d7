# The Line Becomes a Maze

Draw a secret picture in one stroke, and a maze grows around it with your line as the only way through. It's a web page with no server, written in Stet. Stet's pages are experimental, and this one has been tried only in Chromium.

1. **Draw** on the sheet with a mouse, a finger or a pen, borrow a shape or an initial, or write a name or an age. Choose one of four grids, keep the false turns short for a young solver, and regrow the side passages until you like them. Ctrl+Z undoes a change, and the drawing is kept in your browser.
2. **Echo** sends a wave through the corridors, and shows how many steps each false turn leads.
3. **Solve** lets you try it, by dragging or with the arrow keys. Your trail is kept too.
4. **Print** gives the puzzle on one sheet and the answer on another, with your title and message, or either alone for a two-sided printer. It also copies a link, for a friend to solve the puzzle on their screen.

To run it, with Node 22.15 or later:

    stet run --watch       # serves it, and prints the address
    stet prove             # proves the claims
    stet test              # runs the tests, many of which need Chromium
    stet test --scripts    # also runs test/, with `chromium` from PATH, or CHROME_PATH
    stet release           # writes the site to site/dist

## The rules that it keeps

There's exactly one route from the entrance to the exit, and it follows the fitted stroke. Every cell can be reached. Where the stroke is too crowded for the grid, the page rings the spot, makes no maze, and asks for a redraw.

No line that the pen can draw holds the page for more than about two seconds, on any grid, whether it's drawn, reloaded, brought back by Undo or moved to another grid.

Each bridge on a drawn line's route is within three cells of a place where the ink crosses or touches itself, or else the spot is ringed. A corner is no such place, so a line that never meets itself has no bridge. That's about the route crossing itself, and not about decoy bridges.

A point or a loop of two cells shows in the route, or else it's ringed, except for a rare thin loop. An arm that's gone over twice exactly has no bridge far from other strands. "Limits", below, says how those are measured.

Words that the page accepts always get a maze, whose route spells every character in order. They're never ringed or cut short. The answer sheet says what they are, and the page never puts them, as text, in anything that a solver is given. "Words", below, says which it accepts.

The "Short false turns" switch never changes the route, and with it off, every maze is as it was before there was a switch. What Draw and Echo say of a false turn's length is true of the maze that's shown. "Short false turns", below, says how short they are.

A pen wins over a touch, on Draw and when solving. Once it comes down, anywhere on the page, any line or steps that a touch had begun are dropped. Touches that are down then, or land while it's down, neither draw, solve, zoom nor scroll until they lift.

On a phone or a tablet that's held sideways, down to 568 by 320, the whole sheet fits at once, and fills at least three quarters of a phone's height. At least 80 pixels are left beside it, where a swipe only scrolls.

A trail that comes back is a walk from the dot in the maze that's shown, and has no step that the solver didn't take. No printed puzzle shows a route or a trail.

A card insert is about 12 cm wide, with a maze of 11.3, wherever the paper has room inside its margins of 1.5 cm. On narrower paper it's as wide as those allow, and Print says that it may be smaller.

A link that's been sent always opens the same maze. It holds only the route and a seed, so a new way of growing side passages needs a new kind of link.

### Proved

The proofs are about mazes, strokes, words and trails as data. All that joins them to the page is only tested: reading the pointer and the keys, passing on the settings, saving, and drawing or showing the result.

**Of every maze that the page can hold,** including one from a link (maze.stet, walks.stet):

- One walk leads from the entrance to the exit, and no other does. A walk crosses no wall, goes straight on at a bridge, and never turns right round.
- That walk is, step for step, the line that the maze was grown around.
- Every cell of the grid can be walked to from the entrance, and no corridor stops on a bridge.

**Of short false turns,** for every line, grid and seed (maze.stet, growth.stet, leash.stet):

- All of the above holds with the switch on or off, so it never changes the route.
- With it on, no cell is more than 14 steps down a false turn, unless it's farther than that from the route.
- Such a cell is reached by a shortest way. No maze with the same route could do better, so long as the star is a dead end.
- On or off, the number that's worked out for Draw is the length of the maze's longest false turn.

These are only tested: Echo's own numbers, that the star is a dead end, that mazes are as before with the switch off, and that short false turns bend like the line and aren't stubs.

**Of every stroke** (fit.stet, following.stet, routes.stet, meetings.stet, spots.stet):

- If it's fitted, it gets a maze. Growing that maze always ends, and never panics.
- The route passes within one and a half cells of every point that was sampled along the stroke, in order, and never strays farther than that from them.
- Wherever the route crosses itself, the middle of that bridge is within three cells of a place where the ink was found to meet itself. If none was found, the route never crosses itself.
- If it's called crowded, at least one cell is marked. Each marked cell is within one and a half cells of a sampled point, and is in one of the spots to be ringed.

That doesn't prove that the route looks like the drawing, since a detail under three cells across could be left out. These are only tested:

- Sampling the stroke, and that fitting comes to an answer at all.
- That a roomy stroke is fitted, and isn't called crowded or too short.
- That a ring is where the stroke is crowded, and not just somewhere along it.
- Finding the places where the ink meets itself, which has to leave out corners, and that a crossing does get a bridge.
- The rules for points, loops and doubled arms. The page checks them on every fit, but that check misses some thin loops, as "Limits" says.

**Of whatever is typed** (words.stet, room.stet):

- It's refused if it has a character other than A to Z, a to z, 0 to 9 or a space, or has more than two words. Any other one or two words are read as they were typed, but in capitals.
- Any 2 characters fit Gentle, any 3 fit Classic, any 4 fit Tricky, and any 6 fit Fiendish. The last two hold two such rows. Words that fit a grid fit every finer one.
- Words get the chosen grid if they fit it, or else the first finer one that they fit. They're too long only if they fit no grid, and then the words that are suggested do fit.

Here "fit" is the rule in "Words", below. Its table of widths is only tested. So are which character a refusal names, and all of the lettering: no proof says that words which fit get a maze, or that it spells them.

**Of every attempt to solve a maze** (attempt.stet, pencil.stet, bookmark.stet):

- The trail is always a walk, and it counts as solved just when it's the whole route.
- A step moves the pencil one cell, unless a wall or a bridge's rail is in the way. A step back rubs out.
- Dragging onto a cell takes the pencil there if the cell is within four steps or in a straight line, and there's a way on which every step gets nearer to it. Otherwise it changes nothing.
- A press does the same, and also goes to any cell of the trail. That only rubs out, unless the cell is a bridge, where the pencil may go on to the other level.
- Pressing or dragging onto a cell adds at most four steps to the trail, or else no more than the straight line to that cell.
- A saved trail comes back as a walk from the dot with exactly the steps that were saved, or else it comes back empty.

These are only tested: that the right steps are saved, that they do come back, and that they come back only on the maze where they were taken.

### Only tested

- **Fitting,** on generated strokes that are straight, curved, shaky or closed. The route stays within two cells of the ink itself, a roomy figure is fitted, crossings become bridges, a hairpin or a narrow zigzag at any slant gets none, and scribbles are marked where they are. meetings.tests finds where straight sides meet with code of its own, and looks for each bridge there.
- **The two seconds.** test/largest.mjs times the built page on the longest strokes that the pen can draw, test/dots.mjs on two that end in a colored-in dot, and test/long_lines.mjs on generated ones.
- **Points, loops and doubled arms,** on generated ones of every slant and on every grid. The tests count the route's peaks and find its bridges with code of their own.
- **Lettering.** Every character is checked to be one sound loop at every size that it can be given. Every character alone and every pair, on all four grids, gets a maze, as do generated words and rows of every mix of widths. The tests find each character's whole outline in the route, in order, and check the clear cells, the centering and the two thirds. That a person can read them was judged by eye, and site/src/font.txt pins the shapes at one size.
- **The secret.** test/words.mjs looks for the words in the markup of the puzzle sheet, the Solve step and the friend's page, and in the title and the link. It also tries Ctrl+Z in the field.
- That side passages run straight round a boxy line and wind round a wiggly one, and that none leads on from the exit, with short false turns or without.
- **Short false turns,** round every shape on every grid, some words, and generated lines. Distances are compared with a plain flood, and most of the false turns round each shape lead five steps or more. short_turns.tests tries the switch on the page, and measures the corridors that are drawn.
- **What's drawn.** Tests read the corridors back from the SVG and solve them with code of their own, on every grid: on screen, on both sheets and from a link. The echo's distances are compared with those corridors. test/pixels.mjs solves each grid from a screenshot alone, so the walls and rails have to show.
- **Printing.** test/paper.mjs checks that the button asks the browser to print, and that a PDF has the puzzle on one sheet and the answer on a second, for both sizes on A4 and US Letter. Each alone is one sheet, and the next print has both again. It also measures an insert's maze in the PDF, on paper from 4 to 11 inches wide. No test opens the browser's own print dialog. test/star.mjs looks for all five of the star's points at the sheet's edges and corners, on screen and on paper.
- **Links.** A link reads back as it was written. gift.tests pins the mazes of four links by their plans, in site/src/sent, and of 480 more of each kind by digests.
- That the page passes a fitted line on to be grown, which studio.stet checks after each event of a page test.
- **Sideways screens.** board.tests measures the sheet on every step and a friend's page, at sizes from 568 by 320 up, and swipes beside it.
- **Pens and palms.** test/palm.mjs lands, slides and lifts up to three touches round a pen's stroke, in generated orders. The pen is Chromium's simulated one, and no real one has been tried.
- **Pinching.** test/touch.mjs checks that a pinch zooms a phone's screen, and that one finger then still draws and solves.
- Undo, saving, what's kept after a reload, gestures that are interrupted, telling a tap from a line, and the notice that the pen has run dry.

Besides the check of each fit, three more are made at run time. Saved words are checked as they're loaded, and if their grid can't hold them, the page starts with the heart. A link's line is checked as it's opened, and the page says so if it can't be a route. A saved trail's seal is checked as it comes back.

## Words

The field takes one or two words of A to Z and 0 to 9. Small letters become capitals, and extra spaces are dropped. Any other character is refused, even a tab or a no-break space, and that's said before a third word is.

Each word is a row. Gentle and Classic hold one row, and Tricky and Fiendish two. A row fits a grid if either of these is true:

- It has at most 2 characters on Gentle, 3 on Classic, 4 on Tricky or 6 on Fiendish.
- Its characters, with one column between each two, take no more columns than the grid has: 16, 24, 32 or 40. A second row that has an L takes three more.

| Columns | Characters |
|-|-|
| 4 | A D E F I L O P 0 1 |
| 6 | K M Q T V W X Y |
| 5 | All the rest |

So MIA fits Gentle, OSCAR fits Tricky, and GRANDMA, which takes 39 columns, fits Fiendish. Words that fit a grid fit every finer one. If they don't fit the chosen grid, the page moves to the first finer one that holds them, and the grids that can't are disabled for as long as the line is words.

The characters are as large as the grid allows, and fill at least two thirds of the sheet's width or height. Each row is centered, and neighbors have a clear column between them. The route goes once round each character's outline, and gets to the next by a stalk and a rail, which runs under the row like an underline. A second row is reached down the sheet's left edge. It hangs from above instead if it's a lone digit from 2 to 9, or leaves fewer than three columns to spare. An L never hangs, since it would look like a C.

Writing is one change for Undo, along with any move of grid. Drawing, borrowing or Clear replaces the words, and empties the field. Undo and Redo also drop text that was typed and not written.

## Short false turns

A false turn's length is the number of steps from where it leaves the route to its farthest dead end. Going over or under a bridge is two steps, one on and one off. Draw gives the longest, or says that there are none if the route fills the grid.

With the switch on, **no cell is more than 14 steps down a false turn, unless it's farther than that from the route. Such a cell is reached by a shortest way.** A cell's distance from the route is counted along rows and columns, from the route's nearest cell. The star doesn't count as one, and has to be gone round, since no passage leads on from it.

So if every cell is within 14 steps of the route, every false turn ends within 14. A small line on a fine grid leaves cells that are farther, and they still have to be reached by the same route. Then only the false turns that lead to those cells are longer than 14, and the longest is as short as it can be. Draw gives its true length, and says why it's over.

The switch is part of the drawing. Flipping it is one change for Undo, and it stays as it's set through Regrow, a new line, a change of grid, Clear and a reload. It's off on a first visit, and in drawings that were saved without it. A link to a maze with short false turns begins with `#short.`, and any other with `#maze.`, as before.

## Limits

- **A point or a tooth counts if it's two cells high:** in some direction, the ink rises by 1.9 cells to its tip, and falls by as much again. Directions are tried every 5°, and a point faces the one in which it's steepest. Along that same piece of ink, the route has to rise and fall by a cell in that direction (0.98, for a slant), or else the tip is ringed. Anything lower may be smoothed away.
- **A loop counts if it's two cells wide or high** (1.9 again), and its sides get more than a cell apart. It keeps its bridge, or else the crossing is ringed. But a loop whose sides get under a cell and a half apart can lose its bridge with no ring, mostly at the sheet's edge. That was seen in 7 of about 4,700. A smaller loop or a sliver may be smoothed away, and so may a crossing where the strands only graze, or where an end gets less than half a cell past the other strand.
- **Ink touches itself where it comes within 3 of the sheet's 960 units of earlier ink.** The two sides of a corner don't count until they've been more than 9 apart, and nor do those of a line that doubles straight back, except where they fork. A hand that shakes by more makes tiny loops, which do count.
- **A line that's gone over twice becomes two corridors side by side.** If it's gone over exactly, they have no bridge more than three cells from where another strand meets them, or else the place is ringed. Exactly means to within 3 units. A hand that shakes by more really does cross its own line, and may get bridges anywhere along it.
- The fitter is a search with a budget, so it may ring a tight spot that a cleverer one could have fitted. It offers a finer grid if it finds one that works with what's left, so a very long line may fit one that isn't offered.
- The budget counts work and not time, so that a drawing gets the same maze everywhere. The two seconds are an ordinary desktop's, and a slow phone takes longer.
- Six of the widest characters need 41 columns, so on Fiendish one of them gives up a column. Up to two do in a second row of six that has an L. In a word that's nearly all M and W, such as WWWWWW, the narrowed one looks much like an H.
- **Short false turns can't always end within 14 steps.** They do for the six shapes on Gentle and Classic. But on Classic the initials F and L need 17, and P and a written 7 need 16. On Fiendish the heart needs 16, and every lone digit and all but one initial need more than 14, up to 29 for F and L. Where cells are about 14 steps from the route or more, there are no steps to spare for bends, so beside a straight stretch of the line the passages run straight, like a comb.
- Fiendish as a card insert has corridors under 2 mm wide. Print says so and offers Full page, but will still print it. So has Tricky on A5, and Classic on paper that's 4 inches wide, for which Print says only that the insert may be smaller.
- An extreme title and message, such as 40 and 120 "⭐", can take a third page: at Full page on US Letter, or as a card insert on small paper.
- With forced colors, as in a high-contrast theme, Echo's chart shows no lengths, and its key's three dots are one color. The maze and its numbers still show.
- A small line with a hook, such as a 1 that's four cells high, can be called too short, though it would get a maze without the hook.
- A finger that's already resting on the sheet stops another finger from drawing or solving, and Draw then says "Hold down and drag to draw a line". One that comes down second doesn't, and neither stops a pen.
- A link doesn't show the answer, but it isn't encrypted: the route is spelled out in it, so words can be read from its shape. It has no checksum, so one that's altered in the middle may open another maze without a warning.
- A touch that had begun to scroll or zoom the page before the pen came down belongs to the browser, which the page can't stop.
- A keyboard can write words, borrow a shape or an initial and do all the rest, but a line of one's own needs a pointer.

## Where the brief was silent

- The entrance (a dot) and the exit (a star) are at the stroke's own ends, so no tail spoils the picture. In a cell at the sheet's edge, the star is a little smaller, so that it shows whole.
- A stroke is nudged to make room before it's called crowded. A sharp tip may be trimmed. Ink within half a cell of the sheet's edge counts as being half a cell in.
- Side passages have bridges too, so that the line's own don't give it away. "Decoy bridges" turns those off.
- Two fingers make a pinch once each has moved 40 of the sheet's units, which is as far as a tap may. A pinch zooms the page, and changes neither the drawing nor the trail. If only one of them moves, the first still draws, and nothing zooms. To allow that, the page holds the browser's zoom back until both have moved, which Safari may take as a refusal to zoom at all.
- A screen counts as sideways if it's wider than it's high, and either takes touches or is at most 480 pixels high. Any other window gives the sheet its full width, even if it then has to scroll.
- A tap or a resting finger doesn't replace the drawing. A route needs three steps. The pen runs dry after enough ink to fill the finest grid, and the page then says that the line's end is missing.
- Undo goes back a hundred changes, and ten after a reload, which also ends Redo. Each tab has its own Undo, which it loses when it's closed or another tab changes the drawing. A duplicated tab can't be told from a reloaded one, so it starts with a copy.
- A trail is saved when a drag ends or a key moves it. The browser keeps the maker's, and that of the last link on which a step was taken. Each is sealed with a digest of its steps and its maze, so on any other maze, or if it's damaged, the solver starts from the dot. If nothing can be saved, a trail lasts until a reload, and there's no notice.

## The code

The page is all in site/src. Files in the first four rows have no vars or views.

| Job | Files |
|-|-|
| From a stroke to a line | pen, fingers, stencils, stroke, vector, track, following, tracer, draft, lanes, teeth, loops, meetings, arms, details, nudges, mending, budget, fit, spots |
| From words to a line | words, room, font, lettering |
| From a line to a maze | grid, routes, passages, walks, bends, leash, growth, maze |
| From a maze to what's shown | paths, rings, false_turns, echo, pencil, attempt, bookmark, gift |
| What's saved | studio, card, trails |
| Views | app, workshop, the four `_step` files, gift_page, board, draw_board, words_field, verdict, picture, sheets, motion |

The scripts in test/ are for Node, and drive Chromium themselves, since Stet's page tests can't read an SVG's pixels, tell a zoom, hold a pen, time the page or split it into sheets.

The page uses Stet's look, icons, tabs, toasts, tooltips, shortcuts and extra/undo. It leaves extra/zoomable, since that pans on a drag, and a drag here draws or solves. A pinch zooms the whole page instead. It has no dialog, since Undo takes the place of "Are you sure?".
