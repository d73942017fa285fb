/* The controls and the buttons stay in view while the preview scrolls between them. */
:global(dialog.import[open]) { display: flex; flex-direction: column; gap: 0; width: 56rem; max-width: calc(100vw - 1rem); max-height: calc(100dvh - 2rem) }
p { margin: 0 }
h2, .controls { margin: 0 0 0.9rem }
.controls { display: flex; flex-wrap: wrap; align-items: center; gap: 0.5rem 1.5rem }
.team { display: flex; align-items: center; gap: 0.6rem; min-width: 0; white-space: nowrap }
.team select { width: 12rem }

/* A table reaches a little past its text on both sides, and the padding makes room for that. */
.outcome {
  display: grid;
  grid-template-columns: minmax(0, 1fr);
  gap: 1rem;
  min-height: 0;
  margin-inline: -1rem;
  padding: 0.9rem 1rem;
  border-block: 1px solid var(--border);
  overflow-y: auto;
  overflow-wrap: anywhere;
  font-size: 0.875rem;
}

.faults { display: grid; gap: 0.35rem; margin: 0; padding: 0; list-style: none }
footer { display: flex; justify-content: end; gap: 0.5rem; margin: 0.9rem 0 0 }
