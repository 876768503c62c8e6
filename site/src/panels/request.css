.twins { display: grid; grid-template-columns: 1fr 1fr; gap: 0.5rem }

button {
  display: grid;
  grid-template-columns: 3.5rem 1fr;
  gap: 0 0.5rem;
  padding: 0.45rem 0.5rem;
  border: 2px solid transparent;
  border-radius: 0.7rem;
  background: #090b1c99;
  line-height: 1.15;
  text-align: start;
}

button[aria-pressed="true"] { border-color: var(--twin) }
button :global(svg) { grid-row: span 3; align-self: center; width: 100%; height: auto }
.name { color: var(--twin); font-size: 0.85rem; font-weight: 600 }
.age { color: var(--ink); font-size: 1.75rem; font-weight: 700; font-variant-numeric: tabular-nums }
small { color: var(--faint-ink); font-size: 0.75rem }

.advice { margin: 0.6rem 0 0; color: var(--faint-ink); font-size: 0.875rem }
.advice.exact { color: var(--good) }

@media (max-width: 40rem) {
  .panel { padding: 0.6rem 0.75rem }
  h3 { display: none }
  .panel :global(.request) { margin-bottom: 0.4rem }
  button { grid-template-columns: 2.6rem 1fr; padding-block: 0.2rem }
  .age { font-size: 1.35rem }
}
