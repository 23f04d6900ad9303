line { stroke: var(--radio); stroke-width: 5; stroke-linecap: round; opacity: 0.55 }
line.on-path { stroke-width: 12; opacity: 1 }
line.dead { stroke: var(--ink); stroke-dasharray: 2 16; stroke-width: 6 }
.break { stroke: var(--destructive); stroke-width: 10; stroke-linecap: round }

.relay { color: var(--paper) }
.relay.pickable { cursor: pointer }
.relay circle { fill: var(--radio); stroke: var(--paper); stroke-width: 6 }
.relay.offline circle { fill: var(--ridge) }
.relay.chosen circle { stroke: var(--ink); stroke-width: 8 }
.relay :global(svg) { width: 50px; height: 50px }

text {
  fill: var(--ink);
  font-size: var(--plan-text);
  font-weight: 650;
  text-anchor: middle;
  paint-order: stroke;
  stroke: var(--paper);
  stroke-opacity: 0.8;
  stroke-width: 9;
  stroke-linejoin: round;
}
