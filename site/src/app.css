@media (width >= 64rem) {
  .desk { --side-width: clamp(26rem, 32vw, 34rem); padding-right: var(--side-width) }

  /* If this shrank with its lanes, the page would scroll under a drag. */
  .details { align-content: start; min-height: 80vh }
}

main { display: grid; grid-template-columns: minmax(0, 1fr); align-content: start; gap: 0.75rem; padding: 1rem 1.25rem 2rem }

@media (width < 40rem) {
  main { padding-inline: 0.6rem }
}

/* A warning keeps clear of the note and the verdicts. */
.warnings { --toasts-inset: auto 1rem 12rem auto }

@media (width >= 64rem) {
  .warnings { --toasts-inset: auto calc(var(--side-width) + 1rem) 1rem auto }
}
