.palette { display: grid; grid-template-columns: repeat(11, minmax(0, 1fr)); gap: 0.3rem }

button {
  position: relative;
  display: grid;
  align-content: start;
  justify-content: stretch;
  justify-items: center;
  gap: 0.2rem;
  padding: 0.45rem 0 0.35rem;
  border: 2px solid transparent;
  border-radius: 0.7rem;
  background: var(--panel);
  color: var(--faint-ink);
  font-size: 0.68rem;
  line-height: 1.1;
  text-align: center;
  white-space: normal;
  touch-action: manipulation;
}

button[aria-pressed="true"] { border-color: var(--gold); background: var(--secondary); color: var(--ink) }
button svg { width: 2.25rem; height: 2.25rem }
button :global(.space) { fill: var(--night); stroke: var(--faint-ink) }
kbd { position: absolute; top: 0; right: 0; border: 0; background: none; box-shadow: none; color: var(--faint-ink); font-size: 0.6rem }
.cross { stroke: var(--bad); stroke-width: 11; stroke-linecap: round }

@media (max-width: 40rem) {
  .palette { grid-template-columns: repeat(6, minmax(0, 1fr)) }
  button svg { width: 1.9rem; height: 1.9rem }
  kbd { display: none }
}
