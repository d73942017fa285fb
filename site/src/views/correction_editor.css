section { display: grid; grid-template-columns: minmax(0, 1fr); gap: 0.4rem; padding: 0.75rem; border-radius: 0.5rem; background: var(--muted) }
.share { display: flex; align-items: center; gap: 0.25rem }
.target { display: grid; flex: 1; min-width: 0; overflow-wrap: anywhere }
.input { flex: none; width: 7rem; background: var(--card); white-space: nowrap }
.input :global(input) { min-width: 0 }
select { width: 100%; background-color: var(--card) }
