.your-roof { margin-top: -0.4rem; color: var(--muted-foreground) }
.your-roof > :global(svg) { color: var(--roof) }
