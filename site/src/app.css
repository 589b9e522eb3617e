.desk { --side-width: clamp(22rem, 31vw, 34rem) }

aside { background: var(--card) }

@media (width >= 64rem) {
  .desk { padding-right: var(--side-width) }

  aside {
    position: fixed;
    inset: 0 0 0 auto;
    width: var(--side-width);
    overflow-y: auto;
    border-left: 1px solid var(--border);
  }
}

main { display: grid; grid-template-columns: minmax(0, 1fr); align-content: start; gap: 0.75rem; padding: 1rem 1.25rem 2rem }

.masthead {
  display: flex;
  flex-wrap: wrap;
  align-items: center;
  justify-content: space-between;
  gap: 0.3rem 1rem;

  h1 { margin: 0; font-size: 1.9rem; line-height: 1.2 }
  h1 span { display: inline-block; border-top: 3px solid var(--council) }
  p { flex-basis: 100%; margin: 0; color: var(--muted-foreground) }
  strong { color: var(--foreground) }
}

@media (width < 40rem) {
  main { padding-inline: 0.6rem }
}
