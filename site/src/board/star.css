.dwarf { --light: #ffd94f; --core: #fff6c4 }
.giant { --light: #ff6440; --core: #ffa06b }
.neutron { --light: #b5d4ff; --core: #fff }

.glow { fill: var(--light); opacity: 0.13 }
.rays { fill: none; stroke: var(--light); stroke-width: 7; stroke-dasharray: 1 3 }
.beams { fill: var(--light); opacity: 0.65 }
.ring { fill: none; stroke: var(--light); stroke-width: 2.5 }
.surface { fill: var(--light) }
.core { fill: var(--core) }

@media (prefers-reduced-motion: no-preference) {
  .star { transition: transform 400ms }
}
