.drawing { cursor: crosshair; touch-action: pinch-zoom }
.grid-lines { stroke: var(--ground); stroke-width: 1.5 }

.outcome { transition: opacity 0.2s }
.faded { opacity: 0.1 }

polyline { fill: none; stroke-linecap: round; stroke-linejoin: round }
.sketch { stroke: var(--ink); stroke-width: 2.5; stroke-dasharray: 0.1 7; opacity: 0.75 }
.ink { stroke: var(--ink); stroke-width: 6 }
.invitation { fill: #6f7890; font: italic 44px var(--font-heading); text-anchor: middle }
.wet { stroke: var(--line); stroke-width: 10 }

.crowded { fill: #e5243b40 }
.spot { fill: #e5243b10; stroke: #e5243b; stroke-width: 5; stroke-dasharray: 14 10 }
