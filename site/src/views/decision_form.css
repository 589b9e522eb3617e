.decision {
  display: grid;
  gap: 0.5rem;
  padding: 0.7rem 1.1rem;
  border-top: 1px solid var(--border);
  outline: none;
  background: var(--card);
}

@media (height >= 36rem) {
  .decision { position: sticky; bottom: 0; z-index: 4 }
}

textarea { min-height: 0; max-height: 7rem }

.explained[aria-pressed="true"] { background: var(--success); color: var(--card) }
.referred[aria-pressed="true"] { background: var(--destructive); color: var(--card) }
