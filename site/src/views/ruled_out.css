ul {
  display: grid;
  gap: 0.3rem;
  margin: 0;
  padding: 0.6rem 0.75rem;
  border-radius: 8px;
  background: var(--warning-soft);
  font-size: 0.85rem;
}

li { display: flex; align-items: start; gap: 0.5rem; margin: 0 }
li > span { flex: 1 }
li > :global(svg) { flex: none; margin-top: 0.15em; color: var(--warning) }
li > button { font-size: inherit }
