.review-list { display: grid; grid-template-columns: minmax(0, 1fr); gap: 0.6rem; padding: 0.8rem 1.1rem 2rem }

header { display: flex; align-items: center; justify-content: space-between }
h2 { margin: 0; font-family: var(--font-heading); font-size: 1.4rem }
ol { display: grid; gap: 0.4rem; margin: 0; padding: 0; list-style: none }
li { margin: 0 }

h3 { margin: 0.5rem 0 -0.1rem; color: var(--muted-foreground); font-size: 0.72rem; letter-spacing: 0.06em; text-transform: uppercase }

.capacity {
  label { display: flex; align-items: center; gap: 0.6rem; font: inherit; white-space: nowrap }
  input { flex: 1; min-width: 0 }
  strong { min-width: 5rem; text-align: end }
}

#this-month .entry { border-color: color-mix(in srgb, var(--tone) 45%, transparent); box-shadow: 0 1px 4px #0001 }
:is(#waiting, #reviewed) .slices i { opacity: 0.45 }

.entry {
  display: grid;
  justify-content: stretch;
  gap: 0.05rem;
  width: 100%;
  margin: 0;
  padding: 0.55rem 0.75rem;
  border: 1px solid var(--border);
  border-radius: 8px;
  text-align: start;

  &:hover { border-color: var(--tone); background: var(--muted) }
}

.line { display: flex; justify-content: space-between; gap: 0.5rem }
.total, .score { white-space: nowrap }
.perhaps { color: var(--success) }

.slices {
  position: relative;
  display: flex;
  height: 0.5rem;
  margin-block: 0.4rem 0.3rem;

  i { border-right: 2px solid var(--card); background: var(--tone) }
  b { position: absolute; inset-block: -4px; width: 2px; background: var(--foreground) }
}
