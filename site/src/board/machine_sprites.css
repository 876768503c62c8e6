.gate { --lamp: var(--bad) }
.gate.open { --lamp: var(--good) }
.doorway { fill: color-mix(in oklab, var(--lamp) 25%, var(--night)) }
.frame { fill: none; stroke: #8790bd; stroke-width: 9 }
.lamps { fill: none; stroke: var(--lamp); stroke-width: 5; stroke-dasharray: 3 1 }
.bars { stroke: var(--lamp); stroke-width: 5 }
.open .bars { transform: scaleY(0) }

.flame { fill: var(--gold) }
.fins { fill: #8b8cf8 }
.hull { fill: #dde2ff; stroke: var(--night); stroke-width: 2 }
.seat { fill: #27306b; stroke: #8b8cf8; stroke-width: 4 }

.trunk { fill: #b9835a }
.leaves { fill: #2b8a63 }
.fruit { fill: #cdeb9b }
.ripe .leaves { fill: #3fbd7c }
.ripe .fruit { fill: #ff5f9e; stroke: var(--night); stroke-width: 1.5 }

.countdown rect { fill: var(--ink); stroke: var(--night); stroke-width: 2 }
.countdown text { fill: var(--night); font-size: 20px; font-weight: 700; text-anchor: middle }

.letter rect { fill: var(--night); stroke: var(--ink); stroke-width: 2 }
.letter text { fill: var(--ink); font-size: 26px; font-weight: 700; text-anchor: middle }

@media (prefers-reduced-motion: no-preference) {
  .bars, .shuttle { transition: transform 300ms }
}
