section { display: grid; grid-template-columns: minmax(0, 1fr); gap: 0.4rem }
h3, p { margin: 0 }
h3 { font-size: 0.95rem }
.overall { display: flex; flex-wrap: wrap; gap: 0.5rem 2.5rem; margin: 0 }
dt { color: var(--muted-foreground); font-weight: 400 }
dd { margin: 0 }
.figure { font-size: 1.5rem; font-variant-numeric: tabular-nums; font-weight: 650 }
.unchanged { font-weight: 600 }
.attention p { display: flex; flex-wrap: wrap; align-items: center; gap: 0 0.3rem }
.attention :global(.status) { margin-inline-start: 0.5rem }

/* Names may differ only at their ends, so none is cut short. */
section :global(td) { height: auto; padding-block: 0.45rem; white-space: normal }
