.reunion { width: min(28rem, 100vw - 1.5rem); text-align: center }

.portraits { display: flex; justify-content: center; background: radial-gradient(closest-side, #ffd94f30, #0000) }
.portraits :global(svg) { width: 4.5rem; margin-inline: -0.4rem }

h2 { margin: 0; font: 2rem var(--font-heading) }
p { margin: 0.25rem 0 0 }
.score { margin-block: 0.25rem 1rem; color: var(--gold) }
.choices { display: flex; flex-wrap: wrap; justify-content: center; gap: 0.5rem; margin-top: 1rem }
.paired { display: grid; grid-template-columns: 1fr 1fr }
