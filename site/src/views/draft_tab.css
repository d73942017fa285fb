section { display: grid; gap: 0.75rem; padding-top: 0.9rem; border-top: 1px solid var(--border) }
dl { display: grid; grid-template-columns: 1fr 1fr; gap: 0.75rem; margin: 0 }
dt { color: var(--muted-foreground); font-weight: 400 }
dd { margin: 0; font-size: 1.5rem; font-variant-numeric: tabular-nums; font-weight: 650 }

@media (width < 60rem) { aside { order: -1 } }
