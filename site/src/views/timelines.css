.lane { display: grid; grid-template-columns: 10.5rem minmax(0, 1fr); align-items: end }
.axis { position: sticky; bottom: 0; background: var(--card) }
.supplier:hover { background: var(--muted) }

.label {
  display: grid;
  padding: 0 0.5rem 0.2rem 0;
  font-size: 0.82rem;
  line-height: 1.3;

  small { color: var(--muted-foreground); font-size: 0.72rem }
}

svg { width: 100%; height: 3rem; overflow: visible; cursor: pointer }

.base { stroke: var(--border) }
.thread { stroke: var(--input); stroke-width: 1.5; stroke-linecap: round }
.thread.revealed { stroke: var(--highlight); stroke-width: 22 }

.bead { fill: var(--tone); stroke: var(--card); stroke-width: 0.75 }
.bead.ordinary { fill-opacity: 0.55 }
.bead.contracted { fill: transparent; stroke: var(--tone) }
.bead.faded { fill-opacity: 0.25 }
.bead.revealed { fill-opacity: 1; stroke: var(--foreground); stroke-width: 1.5 }

@media (width < 40rem) {
  .lane { grid-template-columns: minmax(0, 1fr) }
  .label { display: flex; justify-content: space-between; gap: 0.5rem; padding: 0.6rem 0 0 }
  .label small { white-space: nowrap }
}
