h2 { margin: 0; font: 2rem / 1.2 var(--font-heading); letter-spacing: 0; overflow-wrap: anywhere }
hgroup { display: grid; grid-template-columns: 1fr auto; align-items: baseline; gap: 0.25rem 0.5rem }
hgroup p { margin: 0; color: var(--faint-ink) }
.tally { font-variant-numeric: tabular-nums }
.story { grid-column: span 2; max-width: 46rem; font-size: 1rem }

main, .stage, .records { display: flex; flex-direction: column; gap: 0.75rem }
.sky :global(svg) { max-height: 70dvh }

/* In one column, the request goes above the board and the other panels go below it. */
.column { display: contents }
.stage { order: 1 }
.records { order: 2 }

@media (min-width: 60rem) {
  main { flex: 1; display: grid; grid-template-columns: minmax(0, 1fr) 24rem; gap: 2rem }
  .column { display: flex; flex-direction: column; gap: 0.75rem }
  .stage { flex: 1 }

  /* The board and its buttons fit the window, even if the panels beside them have to scroll. */
  .column:first-child { position: sticky; top: 1rem; height: max(31rem, 100dvh - 5.25rem) }

  /* The board takes whatever height is left, and asks for none of its own. */
  .sky { flex: 1; position: relative; min-height: 16rem }
  .sky :global(svg) { position: absolute; inset: 0; margin: auto }
}

@media (max-width: 40rem) {
  h2 { font-size: 1.4rem }
  .story { font-size: 0.875rem }
  .tally { font-size: 0.75rem }
}
