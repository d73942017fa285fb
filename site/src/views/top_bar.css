header { display: flex; flex-wrap: wrap; align-items: center; justify-content: space-between; gap: 0.25rem 1rem }
h1 { display: flex; align-items: center; gap: 0.5rem; margin: 0; font-size: 1.15rem }
h1 :global(svg) { color: var(--primary-text) }
.tools { display: flex; flex-wrap: wrap; gap: 0.125rem }

@media (width < 30rem) { .tools > :global(button:not(.icon)) { padding-inline: 0.45rem } }
@media print { .tools { display: none } }
