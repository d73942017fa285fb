.name { display: flex; align-items: center; gap: 0.5rem }
.holder { font-weight: 600 }
.set-aside { display: block; color: var(--muted-foreground); font-weight: 400 }
.allowance { display: inline-flex; align-items: center; gap: 0.125rem }
.allowance :global(:is(input, button)) { height: 1.7rem; min-height: 0; padding-block: 0 }
.allowance :global(input) { width: 5.5rem; font-variant-numeric: tabular-nums; text-align: end }
