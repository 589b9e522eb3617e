p { margin: 0 }
#instructions { max-width: 48rem }

.kinds { display: grid; gap: 0.5rem 1rem }
.kind { display: flex; flex-wrap: wrap; align-content: start; align-items: center; gap: 0.2rem 0.6rem }
.kind .hint { flex-basis: 100% }
.holding { font-size: 0.8rem }

@media (width >= 40rem) {
  .kinds:not(:has(.hint)) { display: flex; flex-wrap: wrap; column-gap: 1.5rem }
}

#taken, #refused { overflow-wrap: anywhere }
#taken:empty { margin-top: -0.6rem }
#refused { display: grid; grid-template-columns: minmax(0, 1fr); gap: 0.3rem }

ul { margin: 0; padding: 0; list-style: none }
li { margin: 0 0 0.25rem }
