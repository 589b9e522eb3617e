.case-file { display: grid; grid-template-columns: minmax(0, 1fr); gap: 0.75rem; padding: 0.9rem 1.1rem 1.5rem }

hgroup, hgroup p { margin: 0 }
h2 { margin: 0; font-family: var(--font-heading); font-size: 1.4rem }
.case-file :global(h3) { margin: 0.4rem 0 -0.3rem }

.verdict { margin: 0; padding: 0.6rem 0.75rem; border-radius: 6px; background: color-mix(in srgb, var(--tone) 11%, transparent) }

.explanations {
  display: grid;
  grid-template-columns: 1fr;
  gap: 0.5rem;
  margin: 0;

  div { display: block; padding-left: 0.7rem; border-left: 2px solid var(--success-mark) }
  dt { color: var(--foreground); font-weight: 600 }
  dd { margin: 0; color: var(--muted-foreground) }
}

.signals {
  margin: 0;
  padding: 0;

  li { display: grid; grid-template-columns: 1fr 80px 3.2rem; align-items: center; gap: 0.5rem; margin: 0 0 0.15rem }
}

.track { display: flex; height: 0.4rem; background: var(--accent) }
.track i { background: var(--tone) }
.points { color: var(--muted-foreground); font-size: 0.78rem; text-align: end }
