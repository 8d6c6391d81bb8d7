/* A corridor is a wide dark stroke with a narrower pale one on top. */
path {
  fill: none;
  stroke-linecap: round;
}

.ground { fill: var(--ground) }
.walls, .deck-rails { stroke: var(--ink); stroke-width: calc(var(--pitch) * 0.72) }
.floor, .deck { stroke: var(--paper); stroke-width: calc(var(--pitch) * 0.58) }
.deck-shadow { stroke: var(--ink); stroke-width: calc(var(--pitch) * 0.94); opacity: 0.16 }
.deck-shadow, .deck-rails, .deck, .high { stroke-linecap: butt }

.thread { stroke-width: calc(var(--pitch) * 0.58) }
.route { stroke: var(--line) }

.entrance, .exit { stroke: var(--ink); stroke-width: 0.07; stroke-linejoin: round }
.entrance { fill: var(--entrance) }
.exit { fill: var(--exit) }
