.masthead {
  display: flex;
  flex-wrap: wrap;
  align-items: center;
  justify-content: space-between;
  gap: 0.3rem 1rem;

  h1 { margin: 0; font-size: 1.9rem; line-height: 1.2 }
  h1 span { display: inline-block; border-top: 3px solid var(--council) }
  p { flex-basis: 100%; margin: 0; color: var(--muted-foreground) }
  strong { color: var(--foreground) }
}

label { display: flex; align-items: center; gap: 0.5rem; color: var(--muted-foreground); font-weight: 400; white-space: nowrap }
select { width: auto; background-color: var(--card) }

@media (width >= 64rem) {
  .jump { display: none }
}
