.houses { display: grid; grid-template-columns: 1fr 1fr; gap: 0.5rem }
.houses button { display: grid; gap: 0; height: auto; padding: 0.55rem 0.75rem; justify-content: start; text-align: start }
.houses button[aria-pressed="true"] { background: var(--selected); border-color: var(--primary) }
.houses small { color: var(--muted-foreground); font-weight: 400 }
