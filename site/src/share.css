.share { width: min(32rem, 100vw - 1.5rem); text-align: start }
h2 { margin: 0; font: 1.75rem var(--font-heading); overflow-wrap: anywhere }
p { margin: 0.5rem 0; color: var(--faint-ink) }
input { width: 100%; font-family: monospace; text-overflow: ellipsis }
footer { display: flex; align-items: center; gap: 0.5rem; margin-top: 1rem }
footer p { flex: 1; margin: 0; color: var(--gold) }
