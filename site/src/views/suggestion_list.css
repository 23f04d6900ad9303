div { display: grid; gap: 0.4rem }
p { margin: 0; font-weight: 600 }

button {
  gap: 0.7rem;
  height: auto;
  padding: 0.5rem 0.75rem;
  border: 1px dashed var(--primary);
  background: var(--selected);
  text-align: start;
  white-space: normal;
}
span { display: grid; flex: 1 }
small { color: var(--muted-foreground); font-weight: 400 }

@media print {
  #suggestions button { display: flex }
}
