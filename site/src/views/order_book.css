.swatch { margin-right: 0.35rem }
.revealed { border-radius: 2px; background: var(--highlight); box-shadow: 0 0 0 3px var(--highlight) }
