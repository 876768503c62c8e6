.verdict p { margin: 0; font-size: 0.875rem; line-height: 1.5 }
.wrong { color: var(--bad) }
