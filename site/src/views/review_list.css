.review-list { display: grid; grid-template-columns: minmax(0, 1fr); gap: 0.6rem; padding: 1.1rem 1.1rem 2rem }

header { display: flex; align-items: center; justify-content: space-between }
h2 { margin: 0; font-family: var(--font-heading); font-size: 1.4rem }
ol { display: grid; gap: 0.4rem; margin: 0; padding: 0; list-style: none }
li { margin: 0 }

.entry {
  display: grid;
  justify-content: stretch;
  gap: 0.05rem;
  width: 100%;
  margin: 0;
  padding: 0.55rem 0.75rem;
  border: 1px solid var(--border);
  border-radius: 8px;
  text-align: start;

  &:hover { border-color: var(--tone); background: var(--muted) }
}

.line { display: flex; justify-content: space-between; gap: 0.5rem }
.perhaps { color: var(--success) }

.slices {
  position: relative;
  display: flex;
  height: 0.5rem;
  margin-block: 0.4rem 0.3rem;

  i { border-right: 2px solid var(--card); background: var(--tone) }
  b { position: absolute; inset-block: -4px; width: 2px; background: var(--foreground) }
}
