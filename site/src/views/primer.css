.legend {
  display: flex;
  flex-wrap: wrap;
  gap: 0.1rem 1rem;
  margin: 0;
  padding: 0.35rem 0.9rem;
  color: var(--muted-foreground);
  font-size: 0.8rem;
}
.legend li { display: flex; align-items: center; gap: 0.3rem; margin: 0 }
.online { color: var(--radio) }
.cross { color: var(--destructive); stroke-width: 3.5 }
.dots { flex: none; width: 1.3rem; border-top: 3px dotted var(--ink); opacity: 0.55 }

/* On a phone, the zoom buttons sit here. */
@media (max-width: 36rem) {
  .legend { padding-inline: 0.6rem 7.5rem; gap: 0 0.7rem; font-size: 0.75rem }
}

.swatch { width: 0.7rem; height: 0.7rem }
.wood { border-radius: 50%; background: var(--trees) }
.crag { background: var(--ridge); clip-path: polygon(50% 0, 100% 100%, 0 100%) }
.block { height: 0.55rem; background: var(--building) }

.primer { display: grid; grid-template-columns: repeat(auto-fit, minmax(16rem, 1fr)); gap: 1rem 2.5rem; margin-top: 2rem }
.primer h3 { font-family: var(--font-heading); font-size: 1.2rem }
.primer p { margin: 0.3rem 0 0; color: var(--muted-foreground) }
