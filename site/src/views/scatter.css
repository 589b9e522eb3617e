.frame { display: grid; grid-template-columns: calc(var(--characters) * 0.45rem) minmax(0, 1fr) }
.under { grid-column: 2 }

.amount-axis {
  position: relative;
  color: var(--muted-foreground);
  font-size: 0.7rem;

  span { position: absolute; right: 0.5rem; translate: 0 -50% }
}

/* In a layer of its own, it isn't painted again whenever something else changes. */
#scatter { width: 100%; height: 13.5rem; overflow: visible; box-shadow: -1px 1px 0 var(--border); will-change: transform }

/* Plain `opacity` would make a layer of each dot, which is slow to paint with thousands. */
.dot { fill: var(--tone); fill-opacity: 0.55; stroke-opacity: 0.55 }
.dot.in-run { fill-opacity: 0.9 }
.dot.faded { fill-opacity: 0.12; stroke-opacity: 0.12 }
.dot.contracted { fill: transparent; stroke: var(--tone) }

.halo { fill: var(--highlight) }
.revealed { fill: var(--tone); stroke: var(--foreground); stroke-width: 1.5 }

.limit { stroke: var(--tone); stroke-width: 1.25; pointer-events: none }

.limit-label {
  fill: var(--tone-text);
  stroke: var(--card);
  stroke-width: 4;
  stroke-linejoin: round;
  paint-order: stroke;
  font-size: 0.7rem;
  font-weight: 700;
  pointer-events: none;
}

/* A finger that drags up or down scrolls the page. */
@media (pointer: coarse) {
  .hint { display: none }
}

@media (width < 40rem) {
  .dot { r: 1.7px }
  .crowded :global(.dot) { r: 1px }
}
