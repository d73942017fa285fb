.headings, .cells {
  display: flex;
  align-items: center;
  gap: 0.75rem;
  width: 100%;
  min-width: 0;
}

.headings {
  padding: 0.5rem 0.5rem 0.5rem 1.9rem;
  border-bottom: 1px solid var(--border);
  color: var(--muted-foreground);
  font-size: 0.78rem;
}

.cells { position: relative; min-height: 1.6rem }
.name { display: flex; flex: 1; align-items: center; gap: 0.5rem; min-width: 0 }
.title, .detail { overflow: hidden; text-overflow: ellipsis; white-space: nowrap }
.detail { flex: 1 1 0; color: var(--muted-foreground); font-size: 0.75rem; font-weight: 400 }
.holder { font-weight: 600 }

.figure {
  display: flex;
  flex: 0 0 5.4rem;
  align-items: center;
  justify-content: end;
  gap: 0.3rem;
  font-variant-numeric: tabular-nums;
  white-space: nowrap;
}

.allowance :global(svg) { color: var(--muted-foreground); font-size: 0.75rem }
.allowance.over { color: var(--over) }
.allowance.beyond { color: var(--caution) }
.standing { display: flex; flex: 0 0 7.2rem; font-weight: 400 }

.gauge { position: relative; flex: 0 0 7.5rem; height: 0.5rem; margin-inline: 0.5rem }
.gauge > span { position: absolute; inset-block: 0; left: 0; border-radius: 2px; transition: width 0.25s, left 0.25s }
.reach { background: currentColor; opacity: 0.22 }
.used { background: currentColor }
.cut { background: repeating-linear-gradient(135deg, var(--over) 0 2px, transparent 2px 4px) }
.gauge > .tick { inset-block: -0.25rem; width: 2px; background: var(--foreground) }

@container (width < 57rem) { .gauge { flex-basis: 4.5rem; margin-inline: 0 } }

@container (width < 44rem) { .detail { display: none } }

@container (width < 38rem) {
  .standing { display: none }
  .headings, .cells { gap: 0.25rem; font-size: 0.8rem }
  .figure { flex-basis: 3.9rem }
  .headings .figure { text-align: end; white-space: normal }
}

@container (width < 30rem) { .gauge { display: none } }
