.side-pane { background: var(--card) }

@media (width >= 64rem) {
  .side-pane {
    position: fixed;
    inset: 0 0 0 auto;
    width: var(--side-width);
    overflow-y: auto;
    border-left: 1px solid var(--border);
  }
}

.side-pane :global([role="tablist"]) { padding: 0.4rem 1.1rem 0 }

.case-sheet { gap: 0; padding: 0; background: var(--card) }

.case-bar {
  position: sticky;
  top: 0;
  z-index: 4;
  display: flex;
  align-items: center;
  gap: 0.3rem;
  padding: 0.5rem;
  border-bottom: 1px solid var(--border);
  background: var(--card);
}

#place { margin-left: auto }
