.verdict p { margin: 0; font-size: 0.875rem; line-height: 1.5 }
.wrong { color: var(--bad) }
.ready { color: var(--good) }
.choices { display: grid; grid-template-columns: 1fr 1fr; gap: 0.5rem; margin-bottom: 0.6rem }
