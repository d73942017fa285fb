.summary {
  container-type: inline-size;
  border-radius: 0.9rem;
  background: radial-gradient(50rem 18rem at 45% 130%, #33277e, transparent), #14142b;
  color: var(--foreground);
}

.inner {
  display: grid;
  grid-template-columns: 15rem minmax(0, 1fr) 15rem;
  align-items: center;
  gap: 1rem 2rem;
  padding: 1rem 1.75rem;
}

.headline { display: grid; gap: 0.25rem }
.headline p { margin: 0 }
.title { margin-left: -0.45rem }
.total { font-size: 3.25rem; font-variant-numeric: tabular-nums; font-weight: 650; letter-spacing: -0.03em; line-height: 1.05; white-space: nowrap }
.total small { color: var(--muted-foreground); font-size: 1.1rem; font-weight: 400; letter-spacing: 0 }
.verdict { color: var(--fits); font-weight: 600 }
.verdict.over { color: var(--over) }
.limit { display: flex; align-items: center; gap: 0.6rem; margin-top: 0.6rem; color: var(--muted-foreground) }
.limit .input { width: 8rem; background: #ffffff10 }
.limit :global(input) { min-width: 0; color: var(--foreground) }

.ledger { display: grid; grid-template-columns: minmax(0, 1fr); gap: 0.2rem; margin: 0; font-size: 0.85rem }
.ledger div { display: flex; justify-content: space-between; gap: 1rem }
.ledger dt { overflow: hidden; color: var(--muted-foreground); font-weight: 400; text-overflow: ellipsis; white-space: nowrap }
.ledger dd { margin: 0; font-variant-numeric: tabular-nums }
.subtotal { padding-top: 0.2rem; border-top: 1px solid #ffffff30; font-weight: 600 }
.subtotal dt { color: inherit; font-weight: inherit }
.swatch { display: inline-block; width: 0.6rem; height: 0.6rem; margin-right: 0.5rem; border-radius: 2px; background: currentColor }

@container (width < 62rem) {
  .inner { grid-template-columns: 1fr 1fr }
  .inner > :global(svg) { grid-area: 2 / 1 / auto / -1 }
}

@container (width < 36rem) {
  .inner { grid-template-columns: minmax(0, 1fr); padding: 1rem }
}
