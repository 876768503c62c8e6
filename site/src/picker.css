nav { display: flex; gap: 0.35rem }

button {
  position: relative;
  display: grid;
  place-content: center;
  width: 2rem;
  height: 2rem;
  min-height: 0;
  padding: 0;
  border: 1px solid var(--line);
  border-radius: 50%;
  background: var(--panel);
  color: var(--faint-ink);
  font-size: 0.8rem;
  font-weight: 600;
}

.solved { background: #1d5440; border-color: var(--good); color: var(--ink) }
.at_par { background: var(--gold); border-color: var(--gold); color: var(--night) }
.at_par::after { content: "★"; position: absolute; top: -0.7rem; right: -0.35rem; color: var(--gold) }
[aria-current] { box-shadow: 0 0 0 2px var(--night), 0 0 0 4px var(--ink) }

@media (max-width: 60rem) {
  nav { order: 1; flex-basis: 100%; gap: 0.25rem }
  button { flex: 1; width: auto; min-width: 0; border-radius: 0.5rem }
}
