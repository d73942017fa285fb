section { display: grid; grid-template-columns: minmax(0, 1fr); gap: 0.5rem }
section + section { padding-top: 0.9rem; border-top: 1px solid var(--border) }
.meaning { display: flex; gap: 0.6rem }

.flagged {
  display: flex;
  align-items: center;
  justify-content: space-between;
  gap: 0.5rem;
  padding: 0.4rem 0.6rem;
  border-radius: 0.4rem;
  background: var(--muted);
}

.flagged:hover { background: var(--accent) }
.flagged > span:first-child { overflow: hidden; text-overflow: ellipsis; white-space: nowrap }
