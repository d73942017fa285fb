svg { display: block; width: 100%; max-height: 13.5rem; overflow: visible }
line { stroke-linecap: round }
polygon { fill: currentColor; fill-opacity: 0.16; stroke: currentColor; stroke-opacity: 0.35 }
text { fill: var(--muted-foreground); font-size: 13px; text-anchor: middle }

.axis { stroke: var(--muted-foreground); stroke-dasharray: 2 5 }
.leg { stroke: currentColor; stroke-width: 4 }
.leg-label { fill: currentColor; text-anchor: start }
.leg-label.before { text-anchor: end }
.independent { stroke: var(--foreground); stroke-width: 2 }
.fixed { stroke: var(--fixed); stroke-width: 7; stroke-linecap: butt }
.dot { fill: var(--foreground) }
.limit { stroke: var(--foreground); stroke-width: 2 }
.limit-label { fill: var(--foreground); font-weight: 600 }
.gap { fill: var(--fits); fill-opacity: 0.22 }
.gap.over { fill: var(--over); fill-opacity: 0.3 }

@container (width < 36rem) { text { font-size: 19px } }
