.swatch { margin-right: 0.35rem }
.revealed { border-radius: 2px; background: var(--highlight); box-shadow: 0 0 0 3px var(--highlight) }
button { white-space: nowrap }

.order-book :global(:is(th, td)) { font-size: 0.8rem }
.order-book :global(:is(th, td):not(:first-child, :last-child)) { padding-inline: 0.35rem }
.order-book :global(td.wrap) { min-width: 6rem }
