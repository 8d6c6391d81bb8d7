# The Line Becomes a Maze

Draw a secret picture in one stroke, or write a name or an age, and a maze grows around it with your line as the only way through. It's for someone who's making a puzzle for a birthday card. The puzzle prints on one sheet, and the answer, which reveals the picture, prints on another.

It's a web page with no server, written in Stet. Stet's pages are experimental, and this one has been tried only in Chromium.

## Make a card

You need Stet, and Node 22.15 or later. Run this in the project's folder, and open the address that it prints:

    stet run --watch

The page has four steps. On a first visit it shows a heart, whose route takes 81 steps on the Classic grid. Here's how to get from there to a card for Emma.

1. On **Draw**, type `Emma` under "A name or an age", and press "Write it". The route now takes 195 steps, and the longest false turn leads 15. She's young, so turn on "Short false turns", and the longest leads 14.
2. **Echo** sends a wave through the corridors, to show how far each false turn leads. It counts 32 false turns.
3. **Solve** lets you try the maze, by dragging or with the arrow keys.
4. On **Print**, give it a title and a message, choose "Card insert", and press "Print both sheets". The answer sheet says that it takes 195 steps, and "It spells EMMA."

For a picture in place of a name, drag across the sheet on Draw with a mouse, a finger or a stylus, or borrow a shape or an initial. The four grids run from Gentle to Fiendish, and Regrow gives new side passages round the same line. Print can also copy a link, for a friend to solve the puzzle on their screen.

## What's proved, and what's only tested

The proofs are about mazes, strokes, words and trails as data. In short, these hold for every input:

- A maze has exactly one route, and every cell can be reached.
- A drawn line that's fitted gets a maze whose route stays near it, with bridges only near where the ink was found to meet itself.
- Short false turns are as short as they're said to be.
- Typed words are read as they were typed, and are only given a grid that they fit.
- A solver's trail never crosses a wall, and only the route counts as solving the maze.

These are only tested:

- That the route looks like the drawing, and that the right spots are called too tight.
- That words get a maze which spells them. That a person can read them was judged by eye.
- All that joins the rules to the page. That takes in reading the pointer and the keys, passing on the settings, Undo, saving, links, what's drawn and printed, and how long the page takes.

No test has used a real phone, stylus or printer, or opened the browser's print dialog.

The sections below give every rule and limit. **A rule is proved only where it says so.** Distances are in cells or in units, and the sheet is 960 units by 720.

## The maze

These are proved of every maze that the page can hold, including one from a link (maze.stet, walks.stet):

- One walk leads from the entrance to the exit, and no other does. A walk crosses no wall, goes straight on at a bridge, and never turns right round.
- That walk is, step for step, the line that the maze was grown around.
- Every cell can be walked to from the entrance, and no corridor stops on a bridge.

The entrance is a dot and the exit is a star. They're at the line's own ends, so no tail spoils the picture, and no passage leads on from the star. In a cell at the sheet's edge, the star is a little smaller, so that it shows whole.

Side passages bend as the line does, so they run straight round a boxy line and wind round a wiggly one.

## Drawing a line

A stroke is nudged to make room, and a sharp tip may be trimmed. Where it's still too crowded for the grid, the page rings the spot, makes no maze, and asks for a redraw. Ink within half a cell of the sheet's edge counts as being half a cell in.

These are proved of every stroke (fit.stet, following.stet, routes.stet, spots.stet):

- If it's fitted, it gets a maze. Growing that maze always ends, and never panics.
- The route passes within one and a half cells of every point that was sampled along the stroke, in order, and never strays farther than that from them.
- If it's called crowded, at least one cell is marked. Each marked cell is within one and a half cells of a sampled point, and is in one of the spots to be ringed.

That would let a detail under three cells across be left out, or every stroke be refused. So it's tests that check the sampling, that fitting comes to an answer, that the route stays within two cells of the ink itself, that a roomy stroke is fitted, and that a ring is where the stroke is crowded.

**A point or a tooth that's two cells high shows in the route, or else its tip is ringed.** It counts if, in some direction, the ink rises by 1.9 cells to its tip, and falls by as much again. Directions are tried every 5°, and a point faces the one in which it's steepest. Along that same piece of ink, the route has to rise and fall by a cell in that direction (0.98, for a slant). Anything lower may be smoothed away. The page checks this on every fit.

**No line holds the page for more than about two seconds,** on any grid, whether it's drawn, reloaded, brought back by Undo or moved to another grid. The fitter is a search with a budget, which counts work and not time, so that a drawing gets the same maze everywhere. The two seconds are an ordinary desktop's, and a slow phone takes longer. The search may ring a tight spot that a cleverer one could have fitted. It offers a finer grid if it finds one that works with what's left of the budget, so a very long line may fit one that isn't offered.

A tap or a resting finger doesn't replace the drawing. A route needs three steps. A small line with a hook, such as a 1 that's four cells high, can be called too short, though it would get a maze without the hook. The pen runs dry after enough ink to fill the finest grid, and the page then says that the line's end is missing.

## Bridges

A drawn line's route has a bridge where it crosses itself. Side passages have bridges too, so that the line's own don't give it away, and "Decoy bridges" turns those off. The rest of this section is about the route's own.

**Each bridge is within three cells of a place where the ink crosses or touches itself, or else the spot is ringed.** So a line that never meets itself has no bridge. That's proved of the middle of each bridge and the places that were found (fit.stet, meetings.stet). Finding those places is only tested, and so is that a crossing does get a bridge.

Ink touches itself where it comes within 3 units of earlier ink. A corner is no such place, so its two sides don't count until they've been more than 9 apart. Nor do those of a line that doubles straight back, except where they fork. A hand that shakes by more makes tiny loops, which do count.

The page checks two more rules on every fit:

- **A loop that's two cells wide or high keeps its bridge, or else the crossing is ringed.** It counts from 1.9 cells, if its sides get more than a cell apart. The check misses a rare thin loop, whose sides get under a cell and a half apart, and that can lose its bridge with no ring. It happened to 7 of about 4,700, mostly at the sheet's edge. A smaller loop or a sliver may be smoothed away, and so may a crossing where the strands only graze, or where an end gets less than half a cell past the other strand.
- **A line that's gone over twice becomes two corridors side by side.** If it's gone over to within 3 units, they have no bridge more than three cells from where another strand meets them, or else the place is ringed. A hand that shakes by more really does cross its own line, and may get bridges anywhere along it.

## Words

"Words" are the name or the age that a route spells. The field takes one or two, and drops extra spaces. Each word is a row. Gentle and Classic hold one row, and Tricky and Fiendish hold two. A row fits a grid if either of these is true:

- It has at most 2 characters on Gentle, 3 on Classic, 4 on Tricky or 6 on Fiendish.
- Its characters, with one column between each two, take no more columns than the grid has: 16, 24, 32 or 40. A second row that has an L takes three more.

| Columns | Characters |
|-|-|
| 4 | A D E F I L O P 0 1 |
| 6 | K M Q T V W X Y |
| 5 | All the rest |

So MIA fits Gentle, OSCAR fits Tricky, and GRANDMA, which takes 39 columns, fits Fiendish.

These are proved of whatever is typed (words.stet, room.stet):

- It's refused if it has more than two words, or a character other than A to Z, a to z, 0 to 9 or a space, even a tab or a no-break space. Such a character is reported before a third word is. Any other one or two words are read as they were typed, but in capitals.
- Rows that fit in the first of those two ways do so whatever their characters are. Words that fit a grid fit every finer one.
- Words get the chosen grid if they fit it, or else the first finer one that they fit. They're too long only if they fit no grid, and then the words that are suggested do fit.

The table of widths, and which character a refusal names, are only tested, as is the rest of this section.

**Words that the page accepts always get a maze, whose route spells every character in order.** They're never ringed or cut short. The answer sheet says what they are, and the page never puts them, as text, in anything that a solver is given.

The characters are as large as the grid allows, and fill at least two thirds of the sheet's width or height. Each row is centered, and neighbors have a clear column between them. The route goes once round each character's outline, and gets to the next by a stalk and a rail, which runs under the row like an underline. A second row is reached down the sheet's left edge. It hangs from above instead if it's a lone digit from 2 to 9, or leaves fewer than three columns to spare. An L never hangs, since it would look like a C.

Six of the widest characters need 41 columns, so on Fiendish one of them gives up a column. Up to two do in a second row of six that has an L. In a word that's nearly all M and W, such as WWWWWW, the narrowed one looks much like an H.

The grids that can't hold the words are disabled for as long as the line is words. Writing is one change for Undo, along with any move of grid. Drawing, borrowing or Clear replaces the words, and empties the field. Undo and Redo also drop text that was typed and not written. Saved words are checked as they're loaded, and if their grid can't hold them, the page starts with the heart.

## False turns

A false turn's length is the number of steps from where it leaves the route to its farthest dead end. Going over or under a bridge is two steps, one on and one off. Draw gives the longest, or says that there are none if the route fills the grid. What Draw and Echo say of a length is true of the maze that's shown.

These are proved for every line, grid and seed (maze.stet, growth.stet, leash.stet):

- The "Short false turns" switch never changes the route.
- **With it on, no cell is more than 14 steps down a false turn, unless it's farther than that from the route.** Such a cell is reached by a shortest way, so no maze with the same route could do better, so long as the star is a dead end.
- With it on or off, the number that's worked out for Draw is the length of the longest false turn.

A cell's distance from the route is counted along rows and columns, from the route's nearest cell. The star doesn't count as one, and has to be gone round. It's only tested that the star is a dead end, that Echo's numbers are right, and that short false turns still bend like the line and mostly aren't stubs.

A small line on a fine grid leaves cells that are more than 14 steps away. Only the false turns that lead to those are longer than 14, and Draw then says why. That never happens to the six shapes on Gentle or Classic. But on Classic the initials F and L need 17, and P and a written 7 need 16. On Fiendish the heart needs 16, and every lone digit and all but one initial need more than 14, up to 29 for F and L. Where cells are about 14 steps from the route or more, there are no steps to spare for bends, so beside a straight stretch of the line the passages run straight, like a comb.

The switch is part of the drawing. Flipping it is one change for Undo, and it stays as it's set through Regrow, a new line, a change of grid, Clear and a reload. It's off on a first visit, and in drawings that were saved without it.

## Solving

These are proved of every attempt to solve a maze (attempt.stet, pencil.stet, bookmark.stet):

- The trail is always a walk, and it counts as solved just when it's the whole route.
- A step moves the pencil one cell, unless a wall or a bridge's rail is in the way. A step back rubs out.
- Dragging onto a cell takes the pencil there if the cell is within four steps or in a straight line, and there's a way on which every step gets nearer to it. Otherwise it changes nothing.
- A press does the same, and also goes to any cell of the trail. That only rubs out, unless the cell is a bridge, where the pencil may go on to the other level.
- Pressing or dragging onto a cell adds at most four steps to the trail, or else no more than the straight line to that cell.
- A saved trail comes back as a walk from the dot with exactly the steps that were saved, or else it comes back empty.

A trail is saved when a drag ends or a key moves it, and never comes back with a step that the solver didn't take. The browser keeps the maker's, and that of the last link on which a step was taken. Each is sealed with a digest of its steps and its maze, which is checked as it comes back. So on any other maze, or if it's damaged, the solver starts from the dot. If nothing can be saved, a trail lasts until a reload, and there's no notice.

## Printing and links

The two sheets print together, or either prints alone for a two-sided printer. No printed puzzle shows a route or a trail.

A card insert is about 12 cm wide, with a maze of 11.3, wherever the paper has room inside its margins of 1.5 cm. On narrower paper it's as wide as those allow, and Print says that it may be smaller. Fiendish as an insert has corridors under 2 mm wide. Print says so and offers Full page, but will still print it. Tricky on A5, and Classic on paper that's 4 inches wide, have corridors as narrow, and get no such warning.

An extreme title and message, such as 40 and 120 "⭐", can take a third page. That happens at Full page on US Letter, and as an insert on small paper.

**A link that's been sent always opens the same maze.** Of the maze, it holds only the route and a seed, so a new way of growing side passages needs a new kind of link. One with short false turns begins with `#short.`, and any other with `#maze.`. A link's line is checked as it's opened, and the page says so if it can't be a route.

A link doesn't show the answer, but it isn't encrypted. The route is spelled out in it, so words can be read from its shape. It has no checksum, so one that's altered in the middle may open another maze without a warning.

## Undo and saving

The drawing is kept in your browser, and on Draw, Ctrl+Z undoes a change. Undo goes back a hundred changes, and ten after a reload, which also ends Redo. Each tab has its own Undo, which it loses when it's closed or another tab changes the drawing. A duplicated tab can't be told from a reloaded one, so it starts with a copy.

## Hands and screens

**A stylus wins over a touch,** on Draw and when solving. Once it comes down, anywhere on the page, any line or steps that a touch had begun are dropped. Touches that are down then, or land while it's down, neither draw, solve, zoom nor scroll until they lift. But a touch that had already begun to scroll or zoom belongs to the browser, and the page can't stop it.

**A pinch zooms the page, and changes neither the drawing nor the trail.** Two fingers make a pinch once each has moved 40 units, which is as far as a tap may. If only one of them moves, the first still draws, and nothing zooms. To allow that, the page holds the browser's zoom back until both have moved, which Safari may take as a refusal to zoom at all.

A finger that's already resting on the sheet stops another finger from drawing or solving, and Draw then says "Hold down and drag to draw a line". One that comes down second doesn't, and neither stops a stylus.

**On a phone or a tablet that's held sideways, down to 568 by 320, the whole sheet fits at once.** It fills at least three quarters of a phone's height, and leaves at least 80 pixels beside it, where a swipe only scrolls. A screen counts as sideways if it's wider than it's high, and either takes touches or is at most 480 pixels high. Any other window gives the sheet its full width, even if it then has to scroll.

A keyboard can write words, borrow a shape or an initial and do all the rest, but a line of one's own needs a pointer.

With forced colors, as in a high-contrast theme, Echo's chart shows no lengths, and its key's three dots are one color. The maze and its numbers still show.

## The code

    stet prove             # proves the claims
    stet test              # runs the tests, many of which need Chromium
    stet test --scripts    # also runs test/, with `chromium` from PATH, or CHROME_PATH
    stet release           # writes the site to site/dist

The page is all in site/src. Files in the first six rows have no vars or views.

| Job | Files |
|-|-|
| From pointers to a stroke | fingers, gestures, wet_stroke, stencils |
| Measuring a stroke | stroke, vector, cuts, touches, meetings, arms, teeth, loops, details |
| From a stroke to a line | track, following, tracer, draft, lanes, bans, nudges, mending, budget, scribbles, fit, spots |
| From words to a line | words, room, font, lettering |
| From a line to a maze | grid, routes, passages, walks, openings, bends, distances, leash, growth, maze |
| From a maze to what's shown | paths, rings, false_turns, echo, pencil, attempt, solving, bookmark, gift |
| What's saved | studio, card, trails |
| Views | app, workshop, the four `_step` files, gift_page, board, draw_board, words_field, verdict, picture, sheets, motion |

The tests are beside the files that they test, and share the helpers in reading.tests, lines.tests, hands.tests and spelling.tests. The scripts in test/ share those in test/support. They're for Node, and drive Chromium themselves, since Stet's page tests can't read an SVG's pixels, tell a zoom, hold a stylus, time the page or split it into sheets.

The page uses Stet's look, icons, tabs, toasts, tooltips, shortcuts and extra/undo. It leaves extra/zoomable, since that pans on a drag, and a drag here draws or solves. It has no dialog, since Undo takes the place of "Are you sure?".
