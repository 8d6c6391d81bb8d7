.solving { cursor: pointer; touch-action: pinch-zoom }
.solving:not(:focus-visible) { outline: none }
.tip { fill: var(--ink); stroke: var(--paper); stroke-width: 0.07 }
.searching { background: #8882 }

/* The walls fade, and leave the picture. */
.solved { --ink: #c9b98f; --ground: #fff1c4; cursor: default }
.solved :global(:is(path, rect)) { transition: stroke 1.2s, fill 1.2s }
