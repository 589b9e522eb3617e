.time-axis {
  position: relative;
  height: 1.25rem;
  color: var(--muted-foreground);
  font-size: 0.7rem;

  span { position: absolute; padding: 0.15rem 0 0 0.2rem; border-left: 1px solid var(--border) }
  .year { color: var(--foreground); font-weight: 600 }
}

.legend {
  display: flex;
  flex-wrap: wrap;
  gap: 0.15rem 0.9rem;
  margin: 0;
  padding: 0;
  color: var(--muted-foreground);
  font-size: 0.75rem;

  li { display: flex; align-items: center; gap: 0.3rem; margin: 0 }
}
