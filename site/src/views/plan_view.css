#plan { display: block; width: 100%; user-select: none }

#plan.placing { cursor: crosshair; touch-action: none }

.sight { stroke: var(--roof); stroke-width: 11; stroke-dasharray: 24 14 }
.sight.ruled-out { stroke: var(--ink); stroke-width: 7; opacity: 0.6 }
.footprint { fill: var(--paper); stroke: var(--ink); stroke-width: 8 }

/* A stretch is a point's ring, drawn out from one edge to the other. */
path.footprint { stroke-width: 42; stroke-linecap: round }
.inside { stroke: var(--paper); stroke-width: 26; stroke-linecap: round }

/* Once it's placed, it lets clicks through to any relay that's under it. */
#pin { outline: none; pointer-events: none }
.placing #pin { cursor: grab; pointer-events: auto }
#pin > * { scale: var(--pin-scale, 1) }
#pin .halo { fill: var(--roof); fill-opacity: 0.18 }
#pin:focus-visible .halo { stroke: var(--ink); stroke-width: 8 }
#pin .disc { fill: var(--roof); stroke: var(--paper); stroke-width: 6 }
#pin path { fill: var(--paper) }
