svg { display: block; width: 100%; max-width: 9rem; margin-inline: auto }
text { fill: var(--ink); font-size: 11px; text-anchor: middle }

.wall, .dial { fill: var(--card); stroke: var(--ink) }
.tiles { fill: var(--roof) }
.section, .tail { fill: var(--ridge); stroke: var(--paper) }
.dish { fill: var(--ink) }
.waves { fill: none; stroke: var(--radio); stroke-width: 2; stroke-linecap: round }
.tick { stroke: var(--ink) }
