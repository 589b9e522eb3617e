.three { display: grid; gap: 1rem 3% }

@media (width >= 40rem) {
  .three { grid-template-columns: repeat(3, minmax(0, 1fr)) }
}

.histogram { display: grid; container-type: inline-size; grid-template-rows: 1fr; margin: 0 }

figcaption {
  display: flex;
  flex-wrap: wrap;
  align-items: baseline;
  justify-content: space-between;
  gap: 0 0.5rem;
  margin: 0 0 0.3rem;
  font-size: 0.8rem;

  strong { color: var(--tone-text) }

  @container (width < 17rem) { flex-direction: column }
}

.strength { color: var(--muted-foreground); font-size: 0.75rem }
.strength.strong { color: var(--foreground); font-weight: 600 }

svg { width: 100%; height: 4.75rem; box-shadow: 0 1px 0 var(--border) }
svg:focus:not(:focus-visible) { outline: none }

.bar { fill: var(--input); opacity: 0.4; transition: y 0.25s, height 0.25s }
.bar.under { fill: var(--tone); opacity: 1 }
.bar.over { fill: var(--tone) }
.limit { stroke: var(--foreground); stroke-width: 1.5 }

.axis {
  display: grid;
  grid-template-columns: 1fr auto 1fr;
  color: var(--muted-foreground);
  font-size: 0.7rem;

  :last-child { text-align: right }
}

.sides {
  display: grid;
  grid-template-columns: 1fr 1fr;
  justify-items: start;
  gap: 0.3rem;
  margin: 0.15rem 0 0;

  button { padding-inline: 0.4rem; font-size: 0.75rem; white-space: nowrap }
  [aria-pressed="true"] { border-color: var(--tone-text); background: var(--tone-text); color: var(--card) }
  > :first-child { justify-self: end }
}
