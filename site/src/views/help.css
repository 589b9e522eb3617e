.help { width: min(40rem, 100vw - 2rem); max-width: none }

h2 { margin: 0; font-family: var(--font-heading); font-size: 1.4rem }
p { color: var(--foreground) }
