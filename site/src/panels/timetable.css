ul { display: grid; gap: 0.4rem; margin: 0; padding: 0; list-style: none }
li { display: grid; grid-template-columns: 2.25rem 1fr auto; align-items: center; column-gap: 0.5rem; margin: 0 }
svg { grid-row: span 2; width: 100% }
strong { font-size: 0.85rem; font-weight: 400 }
small { color: var(--faint-ink); font-size: 0.75rem }
.stopped { color: var(--bad) }

.strip { grid-column: span 2; display: flex; gap: 2px }
.strip span { flex: 1; height: 6px; border-radius: 2px; background: #3a4178 }
.strip .now { background: var(--ink); transform: scaleY(1.7) }
.strip .ready { background: #3d9462 }
.strip .ready.now { background: var(--good) }
.strip.long { gap: 0 }
.long span { border-radius: 0 }
