@media (width >= 64rem) {
  .desk { --side-width: clamp(26rem, 32vw, 34rem); padding-right: var(--side-width) }
}

main { display: grid; grid-template-columns: minmax(0, 1fr); align-content: start; gap: 0.75rem; padding: 1rem 1.25rem 2rem }

@media (width < 40rem) {
  main { padding-inline: 0.6rem }
}
