.intro { display: flex; flex-wrap: wrap; align-items: center; justify-content: space-between; gap: 0.5rem 2rem; margin-bottom: 1rem }
.intro p { flex: 1 1 20rem; max-width: 44rem; margin: 0 }
.cards { display: grid; grid-template-columns: repeat(auto-fill, minmax(min(25rem, 100%), 1fr)); gap: 1rem }

.cause { display: flex; flex-direction: column; padding: 0.75rem 1rem 1rem }
.cause p { margin: 0.5rem 0 0; font-size: 0.85rem }
header { display: flex; align-items: center; gap: 0.25rem; margin-bottom: 0.5rem }
header::before { flex: none; width: 0.75rem; height: 0.75rem; border-radius: 3px; background: var(--cause); content: "" }

.step { display: grid; grid-template-columns: minmax(0, 1fr) minmax(0, 1fr) 4.2rem; align-items: center; gap: 0.5rem; width: 100%; padding: 0; font-size: 0.875rem; text-align: start }
.push:hover .name { text-decoration: underline }
.net { border-top: 1px solid var(--border); font-weight: 650 }
.name { overflow: hidden; text-overflow: ellipsis; white-space: nowrap }
.amount { font-variant-numeric: tabular-nums; text-align: end }

.track { position: relative; height: 2.1rem }
.zero { position: absolute; inset-block: 0; width: 1px; background: var(--muted-foreground) }

.arrow {
  position: absolute;
  inset-block: 0.6rem;
  background: var(--cause);
  clip-path: polygon(0 0, calc(100% - 6px) 0, 100% 50%, calc(100% - 6px) 100%, 0 100%);
}

.arrow.back { scale: -1 1 }
.push .arrow { opacity: 0.55 }
