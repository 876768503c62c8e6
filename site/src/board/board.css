.board { display: block; width: 100%; height: 100%; overflow: visible; user-select: none; touch-action: manipulation }
.pieces { pointer-events: none }

/* A twin stands clear of his square's number, and makes room for his brother. */
.stance { transform: translate(6px, 5px) scale(0.95) }
.sharing.castor { transform: translate(-19px, 15px) scale(0.74) }
.sharing.pollux { transform: translate(21px, 15px) scale(0.74) }

@media (prefers-reduced-motion: no-preference) {
  .stance { transition: transform 220ms }
}
