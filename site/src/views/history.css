.history { display: grid; gap: 0.2rem; margin: 0; padding: 0; list-style: none }
li { margin: 0 }

.earlier { display: grid; gap: 0.2rem; overflow-wrap: anywhere }
