.stencils { display: grid; grid-template-columns: repeat(6, 1fr); gap: 0.35rem }
.stencils button { height: 2.9rem; min-width: 0; padding: 0.2rem }
.stencils svg { width: 100%; height: 100% }
.stencils select { grid-column: 1 / -1 }

.stencils polyline {
  fill: none;
  stroke: var(--primary-text);
  stroke-width: 42;
  stroke-linecap: round;
  stroke-linejoin: round;
}

.switches { display: flex; flex-wrap: wrap; gap: 0.5rem 1.25rem }
.longest { min-height: 1lh }
.tools { --gap: 0.25rem }
