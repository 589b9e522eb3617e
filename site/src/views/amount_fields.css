/* The size is the same with fields or words, so that the charts don't jump during a drag. */
.amounts { display: flex; flex-wrap: wrap; align-items: center; gap: 0.3rem; min-width: min(23rem, 100%); min-height: 1.9rem }

input { width: 6rem; height: 1.9rem; min-height: 0; padding-block: 0; background: var(--card) }
input[aria-invalid="true"] { border-color: var(--destructive); color: var(--destructive) }

/* On a phone, a message between the fields would push the second onto another line. */
@media (width < 40rem) {
  .danger { order: 1 }
}

#bands { color: var(--tone-text); font-size: 0.75rem; font-weight: 600 }
