/* A corridor is a wide dark stroke with a narrower pale one on top. */
path {
  fill: none;
  stroke-linecap: round;
}

.ground { fill: var(--ground) }
.walls, .deck-rails { stroke: var(--ink); stroke-width: calc(var(--pitch) * 0.72) }
.floor, .deck { stroke: var(--paper); stroke-width: calc(var(--pitch) * 0.58) }
.deck-shadow { stroke: var(--ink); stroke-width: calc(var(--pitch) * 0.96); opacity: 0.25 }
.deck-shadow, .deck-rails, .deck, .high { stroke-linecap: butt }

/* One dash trims each layer of a bridge, so that the next covers its ends and leaves no seam. */
.deck-shadow, .deck-rails { --trim: 0.14 }
.deck { --trim: 0.07 }

.deck-shadow, .deck-rails, .deck {
  stroke-dasharray:
    0 calc(var(--pitch) * var(--trim)) calc(var(--pitch) * (1 - 2 * var(--trim))) var(--pitch);
}

.thread { stroke-width: calc(var(--pitch) * 0.43) }
.route { stroke: var(--line); stroke-width: calc(var(--pitch) * 0.58) }
.pencil { stroke: var(--line) }
.short { stroke: var(--short) }
.middling { stroke: var(--middling) }
.long { stroke: var(--long) }
.front { stroke: var(--exit); stroke-width: calc(var(--pitch) * 0.58) }

/* The route shows faintly through the bridges over it, so that the picture stays in one piece. */
.glimpse { opacity: 0 }
.glimpse.route, .glimpse.pencil { opacity: 0.45 }
.glimpse.front { opacity: 1 }

.entrance, .exit { stroke: var(--ink); stroke-width: 0.07; stroke-linejoin: round }
.entrance { fill: var(--entrance) }
.exit { fill: var(--exit) }
