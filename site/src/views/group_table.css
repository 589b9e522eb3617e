.group-table :global(:is(th, td)) { min-width: 0; padding: 0.3rem; font-size: 0.78rem; line-height: 1.3 }

/* A table that scrolls would otherwise be wider than the case file. */
.group-table :global(table) { min-width: 0 !important }

small { display: block; color: var(--muted-foreground); font-size: 0.68rem }
.picked { margin-inline: -0.2rem; padding-inline: 0.2rem; border-radius: 3px; background: var(--highlight) }
.picked small { color: inherit }
.swatch { margin-right: 0.3rem }
