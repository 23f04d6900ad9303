.trees { color: var(--trees) }
.ridge { color: var(--ridge) }
.building { color: var(--building) }

path { fill: currentColor }
.maybe { fill-opacity: 0.3; stroke: currentColor; stroke-dasharray: 3 2; vector-effect: non-scaling-stroke }
.top { fill: none; stroke: var(--ink); stroke-width: 1.5 }
text { fill: var(--ink); font-size: 11px; font-weight: 600; text-anchor: middle }
