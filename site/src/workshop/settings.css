.fields { display: grid; grid-auto-flow: column; grid-auto-columns: minmax(0, 1fr); align-items: start; gap: 0.5rem }
.titled { grid-template-columns: minmax(0, 2.6fr) }
.fields:has(select) { grid-template-columns: minmax(5.5rem, 1fr) }
label { gap: 0.2rem; margin: 0; color: var(--faint-ink); font-size: 0.75rem; font-weight: 400 }
input, select { width: 100%; min-width: 0; background-color: #090b1c99; color: var(--ink); font-size: 1rem }
label small { color: var(--bad) }

.machine + .machine { margin-top: 0.6rem; padding-top: 0.5rem; border-top: 1px solid var(--line) }
h4 { margin: 0 0 0.2rem; font: 1.05rem var(--font-heading) }
.note { margin: 0.4rem 0 0; color: var(--faint-ink); font-size: 0.75rem }
.none { margin: 0; color: var(--faint-ink); font-size: 0.875rem }
