li { gap: 0.5rem }
li > div { flex: 1 }
.origin, .removal { font-size: 0.85rem }
small.danger { color: var(--destructive) }

.trees { color: var(--trees) }
.ridge { color: var(--ridge) }
.building { color: var(--building) }
