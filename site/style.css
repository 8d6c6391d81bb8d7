@import "stet/look";

@palette { color: #d63c4f; gray: warm }

:root {
  --font-heading: "Iowan Old Style", "Palatino Linotype", Palatino, Georgia, "Liberation Serif", serif;
  --radius: 10px;
  --lift: 0 1px 2px #0002, 0 10px 30px -10px #3a2a1055;

  /* The sheet is paper, so it keeps these colors in dark mode. */
  --paper: #fffdf8;
  --ground: #dfe5ea;
  --ink: #27324d;
  --line: #f2596a;
  --entrance: #2fb383;
  --exit: #ffc933;
  --short: #9fe3c8;
  --middling: #74c0f2;
  --long: #a494f5;
}

@media screen {
  html, body { background: light-dark(#f7f1e6, #171412) }
}

.studio {
  /* The board is as large as it can be without scrolling, and the header lines up with it. */
  --board-width: max(34rem, (100dvh - 8.25rem) * 4 / 3);
  --panel-width: 21.5rem;
  max-width: calc(var(--board-width) + var(--panel-width) + 4.25rem);
  margin-inline: auto;
  padding: 1.1rem 1.5rem;
}

.studio > header {
  display: flex;
  flex-wrap: wrap;
  gap: 0.75rem 2rem;
  align-items: end;
  justify-content: space-between;
  margin-bottom: 1rem;
}

h1 { font-size: clamp(1.6rem, 5vw, 2.1rem); line-height: 1.15 }
hgroup { overflow-wrap: anywhere }
h1 em { color: var(--primary-text) }

[role="tablist"] { counter-reset: step }
[role="tab"] { gap: 0.4rem; font-size: 1rem }

[role="tab"]::before {
  content: counter(step) / "";
  counter-increment: step;
  width: 1.35rem;
  border-radius: 50%;
  background: #8882;
  font-size: 0.8rem;
  line-height: 1.35rem;
  text-align: center;
}

[role="tab"][aria-selected="true"]::before {
  background: var(--primary);
  color: var(--primary-foreground);
}

.step {
  display: grid;
  grid-template-columns: minmax(0, 1fr) var(--panel-width);
  gap: 1.25rem;
  align-items: start;
  padding: 0;
}

.board {
  padding: 0.5rem;
  border-radius: 14px;
  background: var(--paper);
  box-shadow: var(--lift);
  user-select: none;
}

.board > svg { display: block; width: 100% }

/* A touch that landed on a part of the picture would go unheard once that part was removed. */
.board > svg > * { pointer-events: none }

/* Rounding the whole picture would clip a star in a corner. */
.board .ground { rx: 8px }

.panel {
  display: grid;
  grid-template-columns: minmax(0, 1fr);
  gap: 1rem;
  padding: 1.1rem;
  border-radius: 14px;
  background: light-dark(#fffdf8b0, #221e1b);
  box-shadow: 0 1px 2px #0002;
}

.panel h2 { font-family: var(--font-heading); font-size: 1.45rem }
.panel fieldset { min-width: 0; margin: 0; padding: 0; border: 0 }
.panel legend { margin-bottom: 0.35rem; padding: 0 }
.panel legend small { margin-inline-start: 0.25rem; font-weight: normal }
.panel .segmented { display: flex; width: 100% }
.panel .segmented > button { flex: 1; padding-inline: 0.25rem }

.note { padding: 0.7rem 0.85rem; border-radius: var(--radius); background: #2fb38322 }
.note.trouble { background: #e5243b22 }
.verdict { min-height: calc(3lh + 1.4rem) }
.note strong { display: block }

@media (max-width: 56rem) {
  .studio { padding-inline: 0.75rem }
  .step { grid-template-columns: minmax(0, 1fr); gap: 1rem }

  /* With no panel beside it, this and the page's padding leave over 80 pixels for a swipe. */
  .board { --swipe-room: 70px; padding: 0.25rem }
}

/* On a phone or a tablet that's held sideways, the whole sheet fits on the screen at once. */
@media (orientation: landscape) and (any-pointer: coarse),
  (orientation: landscape) and (max-height: 30rem) {
  .board {
    --width: min((100dvh - 1.5rem) * 4 / 3, 100% - var(--swipe-room, 0px));
    width: var(--width);
    margin-inline: auto max(var(--swipe-room, 0px), (100% - var(--width)) / 2);
  }
}

@page { size: portrait; margin: 1.5cm }

@media screen {
  .printout { display: none }
}

@media print {
  html, body { background: none }
  .studio { max-width: none; padding: 0 }
  .studio > :not(.printout) { display: none }
}
