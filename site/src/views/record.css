.record { display: grid; grid-template-columns: minmax(0, 1fr); gap: 0.6rem; padding: 0.8rem 1.1rem 2rem; outline: none }

header { display: flex; flex-wrap: wrap; align-items: center; justify-content: space-between }
h2 { margin: 0; font-family: var(--font-heading); font-size: 1.4rem }
ol { display: grid; grid-template-columns: minmax(0, 1fr); gap: 0.4rem; margin: 0; padding: 0; list-style: none }

.on-record { display: grid; gap: 0.2rem; margin: 0; padding: 0.55rem 0.75rem; border: 1px solid var(--border); border-radius: 8px }

.line { display: flex; justify-content: space-between; gap: 0.5rem }
.orders { display: flex; flex-wrap: wrap; align-items: baseline; gap: 0.1rem 0.6rem }
.regrouped { color: var(--warning) }
.note { margin: 0; overflow-wrap: anywhere; white-space: pre-wrap }
