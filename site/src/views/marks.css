.kind-icon {
  display: inline-grid;
  flex: none;
  place-items: center;
  width: 1.4rem;
  height: 1.4rem;
  border-radius: 0.35rem;
  background: color-mix(in srgb, currentColor 14%, transparent);
  font-size: 0.85rem;
}

.status { font-size: 0.8rem; white-space: nowrap }
