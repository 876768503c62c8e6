.rate-4 { --tile: var(--rate-4); --turn: 3s }
.rate-3 { --tile: var(--rate-3); --turn: 4s }
.rate-2 { --tile: var(--rate-2); --turn: 6s }
.rate-1 { --tile: var(--rate-1); --turn: 12s }
.rate-0 { --tile: var(--rate-0); --turn: 0s }

rect { fill: var(--tile); stroke: #ffffff1f; stroke-width: 1.5; transition: fill 400ms }
.rate-0 rect { stroke: #b0304c }
.track rect { fill-opacity: 0.22; stroke: #ffffff40; stroke-dasharray: 3 8 }

.rate { fill: #ffffffe0; font-size: 23px; font-weight: 700; text-anchor: middle }
.dial { fill: #0002; stroke: #ffffff26; stroke-width: 2 }
.hand { stroke: #ffffff70; stroke-width: 2.5; stroke-linecap: round }

@media (max-width: 40rem) {
  .rate { font-size: 29px }
}

@media (prefers-reduced-motion: no-preference) {
  .hand { animation: turn var(--turn) linear infinite }
}

@keyframes turn {
  to { transform: rotate(1turn) }
}
