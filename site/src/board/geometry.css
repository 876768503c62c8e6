@media (prefers-reduced-motion: no-preference) {
  g { transition: transform 220ms ease-out }
}
