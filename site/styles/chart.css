.sea-chart { display: grid; grid-template-columns: minmax(0, 1fr); gap: 0.4rem }
.chart-drawing { display: block; width: 100%; height: auto; aspect-ratio: 2; min-height: 60vh; overflow: hidden }
.chart-drawing text { fill: var(--ink); font-family: var(--font-heading); font-style: italic; text-anchor: middle }

.sea-chart .stamps { justify-content: center }

.chart-paper { fill: #d9e8dc }
.rhumb { stroke: #8fb0a4; stroke-width: 0.5 }
.rose-ring, .rose-point { fill: #fbf5e4; stroke: #54462f; stroke-width: 0.8 }
.rose-shade { fill: var(--wax) }

.leg { fill: none; stroke: var(--wax); stroke-width: 1.8; stroke-dasharray: 1 6; stroke-linecap: round }
.coast { fill: #f3e2b0; stroke: #8a7446; stroke-width: 1.2; stroke-linejoin: round }
.cross { stroke: var(--wax); stroke-width: 4.5; stroke-linecap: round }
.landfall-mark text { stroke: #d9e8dc; stroke-width: 4; stroke-linejoin: round; paint-order: stroke }
.landfall-mark.home .coast { fill: #dbe7a8 }
.landfall-mark.home text { font-weight: 700 }
