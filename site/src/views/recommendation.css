.fitting { display: grid; grid-template-columns: 1fr 1fr; gap: 0.6rem }

.fitting > div {
  display: grid;
  align-content: start;
  padding: 0.6rem 0.4rem 0.75rem;
  border-radius: 10px;
  background: var(--paper);
  text-align: center;
}
.fitting strong { margin-top: 0.3rem; font-family: var(--font-heading); font-size: 1.5rem; line-height: 1.3 }
.fitting span { color: var(--muted-foreground); font-size: 0.82rem }
