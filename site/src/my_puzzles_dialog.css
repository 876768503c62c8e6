.my-puzzles { width: min(34rem, 100vw - 1.5rem); max-width: none }

ul { margin: 0.75rem 0 0; padding: 0; list-style: none; outline: none }
li { display: flex; align-items: center; gap: 0.25rem; margin: 0; padding-block: 0.7rem; border-top: 1px solid var(--line) }
.about { flex: 1; display: grid; overflow-wrap: anywhere }
strong { font: 1.2rem var(--font-heading) }
small { color: var(--faint-ink) }
.standing { color: var(--gold) }
