@media (width >= 64rem) {
  .desk { --side-width: clamp(26rem, 32vw, 34rem); padding-right: var(--side-width) }
}

main { display: grid; grid-template-columns: minmax(0, 1fr); align-content: start; gap: 0.75rem; padding: 1rem 1.25rem 2rem }

.masthead {
  display: flex;
  flex-wrap: wrap;
  align-items: center;
  justify-content: space-between;
  gap: 0.3rem 1rem;

  h1 { margin: 0; font-size: 1.9rem; line-height: 1.2 }
  h1 span { display: inline-block; border-top: 3px solid var(--council) }
  p { flex-basis: 100%; margin: 0; color: var(--muted-foreground) }
  strong { color: var(--foreground) }
}

@media (width < 40rem) {
  main { padding-inline: 0.6rem }
}
