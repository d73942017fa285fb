section { display: grid; gap: 0.5rem; padding-top: 0.9rem; border-top: 1px solid var(--border) }
svg { width: 100%; max-width: 26rem; margin-top: 0.4rem; overflow: visible }
text { fill: var(--muted-foreground); font-size: 11px; text-anchor: middle }
text.before { text-anchor: end }
polyline { fill: none; stroke: currentColor; stroke-linecap: round; stroke-linejoin: round; stroke-width: 2.5 }

.beyond { fill: var(--over); fill-opacity: 0.09 }
.limit { stroke: var(--over) }
.base { stroke: var(--border) }
.allowance { stroke: var(--foreground); stroke-dasharray: 3 3 }
.today { fill: currentColor; stroke: var(--card); stroke-width: 1.5 }
.today-label { fill: var(--foreground); font-weight: 600; paint-order: stroke; stroke: var(--card); stroke-width: 3 }
.ceiling { fill: var(--card); stroke: currentColor; stroke-width: 2 }
