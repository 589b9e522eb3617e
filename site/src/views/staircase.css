.staircase { margin: 0 0 1rem }
.staircase:has(.later) { margin-right: 5rem }

svg { width: 100%; height: 8rem; overflow: visible; box-shadow: 0 1px 0 var(--border) }

rect { fill: var(--tone); opacity: 0.45 }
rect.past { opacity: 1 }
.long rect { stroke: var(--tone) }
line { stroke: var(--foreground); stroke-width: 1.5; stroke-linecap: square }

text { font-size: 0.72rem }
.limit { fill: var(--foreground); stroke: var(--card); stroke-width: 3; paint-order: stroke; font-weight: 600 }
.day { fill: var(--muted-foreground); text-anchor: middle }
