.request { margin: 0 0 0.6rem; font: 1.4rem / 1.25 var(--font-heading) }
.request strong { color: var(--gold) }

@media (max-width: 40rem) {
  .request { font-size: 1.15rem }
}
