[role="status"] { margin: 0; min-height: 1.5em; text-align: center; color: var(--faint-ink) }
.complaint[role="status"] { color: var(--bad) }

.buttons { display: flex; flex-wrap: wrap; justify-content: center; gap: 0.5rem }
.buttons > :global(button) { touch-action: manipulation }
kbd { background: #ffffff14; border-color: transparent; color: var(--faint-ink) }
.primary kbd { color: inherit }

@media (max-width: 40rem) {
  /* There's room for two lines, so that the buttons don't move under a finger. */
  [role="status"] { min-height: 3em; font-size: 0.9rem; line-height: 1.5 }
  .buttons { flex-wrap: nowrap; gap: 0.3rem }
  .buttons > :global(button) { flex: 1; flex-direction: column; gap: 0.2rem; height: auto; padding: 0.5rem 0; font-size: 0.7rem }
  kbd { display: none }
}
