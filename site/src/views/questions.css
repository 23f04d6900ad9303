.progress { display: grid; grid-template-columns: repeat(3, 1fr); gap: 0.4rem; margin: 0; padding: 0; list-style: none }

.progress li {
  margin: 0;
  padding-top: 0.3rem;
  border-top: 4px solid var(--accent);
  color: var(--muted-foreground);
  font-size: 0.85rem;
  text-transform: capitalize;
}
.progress li.done { border-color: var(--success-mark) }
.progress li[aria-current="step"] { border-color: var(--primary); color: var(--foreground); font-weight: 600 }
