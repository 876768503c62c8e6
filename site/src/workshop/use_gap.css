.offer { display: flex; align-items: center; justify-content: center; gap: 0.75rem; min-height: 2.5rem }
.offer > :global(button) { flex: none }
.offer p { margin: 0; color: var(--faint-ink); font-size: 0.8rem; line-height: 1.25 }
