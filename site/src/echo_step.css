.short { --tone: var(--short) }
.middling { --tone: var(--middling) }
.long { --tone: var(--long) }

.dead-end circle { fill: var(--ink); stroke: var(--tone); stroke-width: 0.08 }
.dead-end text { fill: white; font-size: 13px; font-weight: bold; text-anchor: middle }
.dead-end .ripple { fill: none; stroke: var(--ink); opacity: 0 }

@media (prefers-reduced-motion: no-preference) {
  .ripple { animation: ripple 0.9s ease-out }
}

@keyframes ripple {
  from { opacity: 0.9 }
  to { transform: scale(3.5) }
}

figure { margin: 0 }
.bars { display: flex; height: 7rem; border-bottom: 2px solid var(--muted-foreground) }

.bars button {
  display: flex;
  flex: 1;
  align-items: end;
  justify-content: center;
  min-width: 0;
  height: 100%;
  padding: 0;
  border-radius: 4px 4px 0 0;
}

.bars .chosen { background: var(--muted) }
.bars span { width: 80%; border-radius: 4px 4px 0 0; background: var(--tone) }

figcaption { display: flex; justify-content: space-between; margin-top: 0.5rem }
figcaption span::before { content: "● "; color: var(--tone); font-size: 1.3em }

/* The text changes as the pointer moves, and the controls below it shouldn't. */
.reading { min-height: calc(3lh + 1.4rem); background: #8b7cf022 }
