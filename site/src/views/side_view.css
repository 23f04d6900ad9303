figure { margin: 0 }
svg { display: block; width: 100%; --beam: var(--radio) }
svg.failing { --beam: var(--destructive) }

figcaption {
  display: flex;
  flex-wrap: wrap;
  justify-content: space-between;
  gap: 0 1rem;
  margin: 0;
  padding: 0.5rem 0.9rem;
  color: var(--foreground);
}

.sky { fill: light-dark(#e9f3f8, #151f29) }
.ground { fill: light-dark(#e3cfa0, #3b3526); stroke: light-dark(#b79c62, #6b5f40) }
.rule { stroke: var(--ink); opacity: 0.09 }
.tick { stroke: var(--ink); opacity: 0.6 }

.cigar { fill: var(--beam); fill-opacity: 0.17; stroke: var(--beam); stroke-opacity: 0.7 }
.sight-line { stroke: var(--beam); stroke-width: 1.5; stroke-dasharray: 6 4 }

.wall { fill: var(--paper); stroke: var(--ink) }
.tiles { fill: var(--roof) }
.mast { stroke: var(--ink); stroke-width: 2.5 }
.tower { fill: none; stroke: var(--ink); stroke-width: 1.5; stroke-linejoin: round }
.dish { fill: var(--roof); stroke: var(--paper) }
.dish.far { fill: var(--radio) }

text { fill: var(--ink); font-size: 11px; text-anchor: middle }
.mark { opacity: 0.75 }
.altitude { text-anchor: start }
.name { font-size: 13px; font-weight: 650 }
.name.far { text-anchor: end }
