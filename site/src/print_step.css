.preview { display: grid; grid-template-columns: 1fr 1fr; gap: 1rem; align-items: start }
.alone { display: grid; gap: 0.5rem }

/* With nothing to say, it takes no row of its own, but a screen reader still watches it. */
[role="status"]:empty { position: absolute }
