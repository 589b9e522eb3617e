.filter-bar {
  display: grid;
  container-type: inline-size;
  gap: 0.4rem;
  margin-block: -0.4rem;
  padding-block: 0.4rem;
  background: var(--paper);
}

@media (width >= 40rem) and (height >= 40rem) {
  /* Many departments would cover the charts. */
  .filter-bar:not(.many) { position: sticky; top: 0; z-index: 5 }
}

.departments {
  display: grid;
  grid-template-columns: repeat(4, minmax(0, 1fr));
  gap: 0.3rem;

  @container (width >= 46rem) { grid-template-columns: repeat(8, minmax(0, 1fr)) }

  button {
    position: relative;
    display: grid;
    align-content: space-between;
    justify-content: start;
    justify-items: start;
    gap: 0;
    height: auto;
    padding: 0.3rem 0.45rem 0.45rem;
    overflow: hidden;
    border: 1px solid var(--border);
    outline-offset: -2px;
    background: var(--card);
    font-size: 0.8rem;
    line-height: 1.25;
    text-align: start;
    white-space: normal;
  }

  button:hover { border-color: var(--input) }
  button[aria-pressed="true"] { background: var(--foreground); color: var(--card) }
  small { color: inherit; font-weight: 400; opacity: 0.75 }
  i { position: absolute; bottom: 0; left: 0; height: 3px; background: currentColor; opacity: 0.4 }
}

/* Real names are of any length, so each takes the room that it needs. */
.own .departments {
  display: flex;
  flex-wrap: wrap;

  button { flex: 1 1 auto; min-width: 5.2rem }
  &::after { content: ""; flex: 100 }
}

.settings { display: flex; flex-wrap: wrap; align-items: center; gap: 0.2rem 0.8rem; font-size: 0.8rem }
.settings .link:disabled { visibility: hidden }

.gap {
  display: flex;
  align-items: center;
  gap: 0.4rem;
  margin-left: auto;
  font: inherit;

  input { width: 5rem }
  span { min-width: 5.5rem; font-weight: 600 }
}
