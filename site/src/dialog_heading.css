.top { display: flex; align-items: center; justify-content: space-between }
h2 { margin: 0; font: 1.75rem var(--font-heading) }
