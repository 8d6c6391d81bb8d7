# Reviews

## 2027-01-08, after "Short false turns" (262329b)

Places are in the sheet's units, 960 by 720. All of this was seen in the built page, in Chromium.

### Bugs

Both are near the edge of a limit that README.md gives, and both were drawn again with the mouse. Neither breaks the maze, but each changes the picture without a warning.

**1. A line that's gone over twice, to within 3 units, is braided.**

- Input: on Classic, draw (612,207), (816,565), (784,504), (750,444), (712,387), (678,327), (644,268), (610,208). That's one straight line, and a way back that's never more than 2.6 units from it.
- Right answer: two corridors side by side with no bridge, or else a ring. "Limits" promises that for a line that's gone over to within 3 units, and no other strand meets this one.
- What it did: it ringed nothing, and said that the line "crosses itself by 2 bridges". They're at (660,300) and (700,380), and the second is almost five cells from the nearer end.
- Of about 4,300 such lines that wavered by 1 to 2.85 units, 131 got bridges, some as many as four. None did of about 4,100 that went back exactly.

**2. A thin loop that's over the limit loses its crossing.**

- Input: on Classic, draw (463,495), (613,718), (635,668), (426,532). The loop is 2.5 cells wide and 2.9 high, and its sides get 1.15 cells apart. Each end is more than a cell clear of the other strand.
- Right answer: a bridge, or else a ring at the crossing. By "Limits", a loop counts if it's two cells wide or high, and its sides get more than a cell apart.
- What it did: it ringed nothing, and said "It takes 14 steps from the dot to the star, and never crosses itself."
- It's rare: 7 of about 4,700 triangular loops whose sides got 1.1 to 1.5 cells apart, and most of those seven were at the sheet's edge.

### For the owner to decide

- **False turns pass 14 steps on the first grid that anyone sees.** With the switch on, on Classic, the initials F and L lead 17 steps, and P and a written 7 lead 16. On Fiendish, 25 of the 26 initials and every lone digit are over 14, and F and L lead 29. Draw says so, and README.md allows it, but the ticket asked for 14. Is the warning enough for a child's initial or age?
- **On a phone that's held sideways, the sheet is taller than the screen.** At 844 by 390 it's 609 high, with 16 to spare on each side. So the whole maze can't be seen at once, and a swipe toward the controls replaces the drawing. Undo is below the sheet.
- **A small line with a hook can be called too short.** On Gentle, (427,486), (520,267) gets a route of 4 steps. Go on to (452,320), as for a 1, and the page says "That line is too short to make a maze." The longest that I saw refused was just over four cells, not counting its hook.
- **A finger that's already resting on the sheet stops another from drawing.** The drawing is kept, but the page says "Hold down and drag to draw a line", which is what the person did. If the resting finger comes down second, the line is drawn.

### What I tried, and found sound

- About 540 mazes round generated lines, on every grid and with each switch on and off, solved from the SVG by code of my own. Each had one route and reached every cell. Short false turns kept to their rule, by a plain flood. Draw's numbers, Echo's, both sheets and the copied link all agreed with the board. About a fifth were also solved by dragging.
- 890 generated names and ages of one and two rows, and text with accents, a tab, an emoji, three words or 50,000 letters.
- About 4,900 zigzags, which kept their teeth or were ringed. Scribbles of up to a whole pen's ink took under a second each.
- Undo and Redo from the switch, the list of initials and a disabled button, and after a reload. Two tabs, with one solving while the other regrew, cleared and undid. Full storage, and damaged saves.
- Links with odd numbers, a bad route or half a million steps, one link after another, and Back. A title with emoji, and a message with markup and Hebrew.
- The three Print buttons by mouse, Enter and Space, and a PDF in dark mode and with a toast showing.

I didn't try another browser, a real phone or a real printer.

## 2027-01-08, a second look at the same code (038d777)

This looks where the review above didn't, and doesn't repeat its findings. All of it was seen in the built page, in Chromium, and both bugs were drawn again with the mouse.

### Bugs

**1. A long line that ends in a colored-in dot freezes the page, for as long as a minute, and again at a reload.**

- Input A: on Gentle, draw (60,60), (900,60), (900,660), (60,660), (60,180), (780,180), (780,540), (180,540), (180,360), (480,360). Without lifting, rub to and fro 300 times: for i from 0 to 299, x is 516 if i is even and 480 if it's odd, and y is 360 + 7i mod 36. That's a square spiral with a dot in its middle, and takes 57% of the pen's ink.
- Input B: on Gentle, snake from (60,60) through seven rows, between x = 60 and 900, at y = 60, 150 and so on to 600. Go on to (900,660) and (480,660). Then for i from 0 to 499, x is 480 if i is even and 444 if it's odd, and y is 642 + 7i mod 36. That takes 91% of the ink.
- Right answer: the dot is ringed within about two seconds. "Limits" gives that for "the worst scribbles, such as a whole pen's ink in a small patch".
- What it did: it said "Too tight in 1 spot", but first the page was frozen for 9 seconds with A, and 71 with B. The drawing is saved, so a reload was no way out: that took 11 and 76 seconds.
- It depends on the amount of rubbing: A took half a second with 100 rubs, and about one with 400. Such lines also took 18 seconds on Classic and 12 on Tricky. No other kind of stroke that I tried took over 3.

**2. A narrow zigzag that never crosses itself is given bridges.**

- Input: on Classic, draw (310,400), (630,660), (280,300), (660,630). That's a narrow, slanting N. Its strokes meet only at its two corners, and open to more than a cell apart, so it isn't a line that's gone over twice.
- Right answer: three corridors side by side with no bridge, or else a ring. SPEC.md has bridges "where it crosses itself", and README.md "where the ink crosses, and nowhere else". "Limits" allows extra ones only where a line is gone over twice.
- What it did: it ringed nothing, and said that the line "crosses itself by 5 bridges". Both corners became twisted loops, with bridges at (340,340), (380,380), (500,540), (540,580) and (580,620).
- Also on Classic, (710,510), (230,150), (710,440), (210,50) opens to 1.4 cells. Its first stroke is laid right across the second and back, by bridges at (620,420) and (580,380).
- On Gentle and Classic, 106 of about 7,700 lines of two to five straight strokes got bridges. None of them crossed, and each had a narrowest gap of 10 to 90 units.

### For the owner to decide

- **With a pen, a palm that lands first draws instead.** If the palm slides, its track replaces the drawing, and the pen's line is dropped with no notice. Undo is there. If the palm stays still, the pen draws nothing, as with the resting finger above. Should a pen win over a touch? The events were simulated, and a real tablet may filter out the palm.
- **A card insert shrinks on card-sized paper.** Print says "About 12 cm wide", and on A4 and US Letter the maze inside it is 11.3 cm. On A5 it's 7.4 cm, and on 5 by 7 inches 6.1, though A5 has room for nearly all of it. Classic's corridors are then under 2 mm wide, for which only Fiendish gets a warning.
- **In a high-contrast theme, Echo's chart shows no lengths.** With forced colors, every bar is an empty outline of full height, and the key's three dots are one color. The maze and its numbers still show.
- **An extreme title and message take an extra page of US Letter.** With 40 "⭐" as the title and 120 as the message, both sheets at Full page print as three pages. Long greetings in capitals, in English and Russian, stayed on two.

### What I tried, and found sound

- About 4,500 smooth curves on every grid, some shaky, closed or running off the sheet. Of about 2,900 clear crossings, 10 had no bridge within three cells, and by eye those were grazes or strands that run together. All 165 offers of a finer grid gave a maze. Fourteen curves had bug 2.
- About 460 long strokes, such as spirals, snakes, plaids, coils and retraced lines. None panicked.
- 8,400 random keys, presses and drags, on Solve and from links, against a model read from the SVG. They stayed near the dot. Each trail's count of steps came back after a reload.
- Every shape and initial on Gentle, Classic and Tricky, and 38 names and ages, by eye.
- Echo with its animation on, its slider and a second echo, and its chart with up to 74 false turns on a phone. No step scrolls sideways at 320 wide.
- Undo at its limits of a hundred and ten, in the middle of a stroke, and after going to a link and back. Letting go outside the sheet, a second mouse button, and a second finger after a change of step.
- PDFs with nine wordings, in both sizes, on five papers, and the color of their text with forced colors.

I didn't try another browser, a real phone, a real pen or a real printer.
