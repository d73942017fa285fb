header { display: flex; align-items: center; gap: 0.125rem }

.pairs { display: grid; grid-template-columns: repeat(2, minmax(0, 1fr)); align-items: start; gap: 0.75rem }
.pairs label { min-width: 0; font-size: 0.8rem }
.pairs :global(:is(input, select)) { width: 100%; min-width: 0 }
.whole { grid-column: 1 / -1 }
.with-button { display: flex; align-items: end; gap: 0.25rem }
