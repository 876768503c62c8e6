.help { width: min(46rem, 100vw - 1.5rem); max-width: none }

.legend { display: grid; gap: 0.9rem 1.5rem; margin-block: 1.25rem }
.entry { display: grid; grid-template-columns: 3.25rem 1fr; align-items: start; gap: 0.75rem }
.entry p, .making p { margin: 0; color: var(--faint-ink); font-size: 0.85rem }
strong { display: block; color: var(--ink) }

h3 { margin: 1.25rem 0 0.75rem; font: 1.35rem var(--font-heading) }
.making { display: grid; gap: 0.9rem 1.5rem }

@media (min-width: 40rem) {
  .making { grid-template-columns: 1fr 1fr }
  .legend { grid-template: repeat(4, auto) / 1fr 1fr; grid-auto-flow: column }
  .keys { display: grid; grid-template-columns: repeat(3, 1fr); column-gap: 2rem }
  .keys :global(div) { border: 0 }
}
