.board { display: block; width: 100%; height: 100%; margin-inline: auto; overflow: visible; user-select: none; touch-action: manipulation }
.pieces { pointer-events: none }
[data-square] { cursor: pointer }
[data-square]:hover { filter: brightness(1.25) }

.cursor rect { fill: none; stroke: var(--twin); stroke-width: 3.5 }
.cursor path { fill: var(--twin); stroke: var(--night); stroke-width: 2; stroke-linejoin: round }
.suggestion { fill: #ffd94f30; stroke: var(--gold); stroke-width: 5; stroke-dasharray: 13 8 }

.gain {
  fill: var(--twin);
  stroke: var(--night);
  stroke-width: 6;
  paint-order: stroke;
  font-size: 32px;
  font-weight: 800;
  text-anchor: middle;
  opacity: 0;
}

.ripple { fill: #ffd94f12; stroke: #ffd94f90; stroke-width: 2 }

/* Pieces stand clear of their squares' numbers, and a twin makes room for his brother. */
.board :global(.star), .board :global(.gate), .board :global(.shuttle) { translate: 5px 7px; scale: 0.9 }
.stance { transform: translate(6px, 5px) scale(0.95) }
.sharing.castor { transform: translate(-19px, 15px) scale(0.74) }
.sharing.pollux { transform: translate(21px, 15px) scale(0.74) }

@media (prefers-reduced-motion: no-preference) {
  .stance { transition: transform 220ms }
  .gain { animation: float 1100ms ease-out }
  .ripple { animation: spread 800ms ease-out }
}

@keyframes float {
  15%, 60% { opacity: 1 }
  to { transform: translateY(-36px) }
}

@keyframes spread {
  from { transform: scale(0.1); opacity: 0 }
}
