# Reviews

## 2027-01-08, after "Short false turns" (262329b)

Places are in the sheet's units, 960 by 720. All of this was seen in the built page, in Chromium.

### Bugs

Both are near the edge of a limit that README.md gives, and both were drawn again with the mouse. Neither breaks the maze, but each changes the picture without a warning.

**1. A line that's gone over twice, to within 3 units, is braided.**

- Input: on Classic, draw (612,207), (816,565), (784,504), (750,444), (712,387), (678,327), (644,268), (610,208). That's one straight line, and a way back that's never more than 2.6 units from it.
- Right answer: two corridors side by side with no bridge, or else a ring. "Limits" promises that for a line that's gone over to within 3 units, and no other strand meets this one.
- What it did: it ringed nothing, and said that the line "crosses itself by 2 bridges". They're at (660,300) and (700,380), and the second is almost five cells from the nearer end.
- Of about 4,300 such lines that wavered by 1 to 2.85 units, 131 got bridges, some as many as four. None did of about 4,100 that went back exactly.

**2. A thin loop that's over the limit loses its crossing.**

- Input: on Classic, draw (463,495), (613,718), (635,668), (426,532). The loop is 2.5 cells wide and 2.9 high, and its sides get 1.15 cells apart. Each end is more than a cell clear of the other strand.
- Right answer: a bridge, or else a ring at the crossing. By "Limits", a loop counts if it's two cells wide or high, and its sides get more than a cell apart.
- What it did: it ringed nothing, and said "It takes 14 steps from the dot to the star, and never crosses itself."
- It's rare: 7 of about 4,700 triangular loops whose sides got 1.1 to 1.5 cells apart, and most of those seven were at the sheet's edge.

### For the owner to decide

- **False turns pass 14 steps on the first grid that anyone sees.** With the switch on, on Classic, the initials F and L lead 17 steps, and P and a written 7 lead 16. On Fiendish, 25 of the 26 initials and every lone digit are over 14, and F and L lead 29. Draw says so, and README.md allows it, but the ticket asked for 14. Is the warning enough for a child's initial or age?
- **On a phone that's held sideways, the sheet is taller than the screen.** At 844 by 390 it's 609 high, with 16 to spare on each side. So the whole maze can't be seen at once, and a swipe toward the controls replaces the drawing. Undo is below the sheet.
- **A small line with a hook can be called too short.** On Gentle, (427,486), (520,267) gets a route of 4 steps. Go on to (452,320), as for a 1, and the page says "That line is too short to make a maze." The longest that I saw refused was just over four cells, not counting its hook.
- **A finger that's already resting on the sheet stops another from drawing.** The drawing is kept, but the page says "Hold down and drag to draw a line", which is what the person did. If the resting finger comes down second, the line is drawn.

### What I tried, and found sound

- About 540 mazes round generated lines, on every grid and with each switch on and off, solved from the SVG by code of my own. Each had one route and reached every cell. Short false turns kept to their rule, by a plain flood. Draw's numbers, Echo's, both sheets and the copied link all agreed with the board. About a fifth were also solved by dragging.
- 890 generated names and ages of one and two rows, and text with accents, a tab, an emoji, three words or 50,000 letters.
- About 4,900 zigzags, which kept their teeth or were ringed. Scribbles of up to a whole pen's ink took under a second each.
- Undo and Redo from the switch, the list of initials and a disabled button, and after a reload. Two tabs, with one solving while the other regrew, cleared and undid. Full storage, and damaged saves.
- Links with odd numbers, a bad route or half a million steps, one link after another, and Back. A title with emoji, and a message with markup and Hebrew.
- The three Print buttons by mouse, Enter and Space, and a PDF in dark mode and with a toast showing.

I didn't try another browser, a real phone or a real printer.
