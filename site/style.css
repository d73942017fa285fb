@import "stet/look";

@palette { color: #5a48d6; gray: cool }

:root {
  --fixed: light-dark(#4a5b7d, #9fb0d4);
  --random: light-dark(#2b78e4, #63a6ff);
  --cause-1: light-dark(#d9601a, #ff9a57);
  --cause-2: light-dark(#0d9488, #3dd6c3);
  --cause-3: light-dark(#c0369c, #f27fd4);
  --cause-4: light-dark(#6f8f00, #b5d94a);
  --cause-5: light-dark(#9a6b00, #e6c15a);
  --grouping: light-dark(#5a48d6, #a79bff);
  --fits: light-dark(#15803d, #5fe09a);
  --caution: light-dark(#9a5b00, #f5be4f);
  --over: light-dark(#c8262c, #ff8585);
}

html, body { background: light-dark(#f4f5fa, #0d0e16) }

.page { display: grid; grid-template-columns: minmax(0, 1fr); gap: 1rem; max-width: 88rem; margin-inline: auto; padding: 0.75rem 1.5rem 3rem }

/* A white sheet that holds a tree, a table or a form. */
.sheet {
  container-type: inline-size;
  border: 1px solid var(--border);
  border-radius: 0.75rem;
  background: var(--card);
}

@media (width < 40rem) { .page { padding-inline: 0.5rem } }

/* A main column, and a panel beside it that stays in view. */
.with-panel { display: grid; grid-template-columns: minmax(0, 1fr) 23rem; align-items: start; gap: 1rem }

.panel {
  position: sticky;
  top: 0.75rem;
  display: grid;
  grid-template-columns: minmax(0, 1fr);
  gap: 0.9rem;
  max-height: calc(100dvh - 1.5rem);
  padding: 1rem;
  overflow-y: auto;
  font-size: 0.875rem;
}

.panel :is(h2, h3, p) { margin: 0 }
.panel :is(h2, h3) { font-size: 0.95rem }

@media (width < 60rem) {
  .with-panel { display: flex; flex-direction: column; align-items: stretch }
  .panel { position: static; max-height: none }
}

.sheet.tabled { padding: 0.25rem 1rem 0.5rem }
.sheet.tabled tr { --row-background: var(--card) }
.sheet.tabled :is(table, th) { background-color: var(--card) }
.sheet.tabled td { height: auto; padding-block: 0.25rem }

/* On the left, a notice doesn't cover the panel that's being worked in. */
.toasts { --toasts-inset: auto auto 1rem 1rem }
