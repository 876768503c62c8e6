.page {
  display: flex;
  flex-direction: column;
  gap: 1rem;
  max-width: 92rem;
  min-height: 100dvh;
  margin-inline: auto;
  padding: 1rem clamp(0.75rem, 2.5vw, 2rem) 1.25rem;
  background: none;
  color: var(--ink);
  outline: none;

  /* A reunion's ripples may spread past the edge of a phone. */
  overflow-x: clip;
}

header { display: flex; flex-wrap: wrap; align-items: center; justify-content: space-between; gap: 0.5rem 1rem }
.extras, .places { display: flex }
.places [aria-current] { background: var(--secondary); color: var(--gold) }
h1 { margin: 0; font-size: 1.5rem; letter-spacing: 0; color: var(--castor) }
h1 span { position: relative; top: 0.18em; font-style: italic; color: var(--pollux) }

/* The board's height counts on a header of one row. The names stay for screen readers. */
@media (60rem <= width < 73rem) {
  header button span { position: absolute; width: 1px; overflow: hidden; clip-path: inset(50%) }
}

@media (max-width: 40rem) {
  h1 { font-size: 1.25rem }
  .places { order: 2; flex-basis: 100%; gap: 0.25rem }
  .places button { flex: 1; border: 1px solid var(--line) }
}
