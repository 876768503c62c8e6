.plan { outline: none }

/* A finger lays deck by dragging. With any other tool, it scrolls the page. Two always zoom. */
.plan[data-laying] { touch-action: pinch-zoom }

.space { fill: #ffffff06; stroke: #ffffff1c; stroke-width: 1.5 }
.target { fill: transparent; cursor: pointer }
.dock { fill: none; stroke: #8b8cf8; stroke-width: 4; stroke-dasharray: 9 6 }

.fault rect { fill: #ff7d8e26; stroke: var(--bad); stroke-width: 4 }
.fault circle { fill: var(--bad); stroke: var(--night); stroke-width: 2 }
.fault text { fill: var(--night); font-size: 24px; font-weight: 800; text-anchor: middle }

.aim { pointer-events: none }
.aim rect { fill: none; stroke-width: 4; stroke-dasharray: 13 8 }
.plan:focus .aim rect { stroke: var(--gold) }

@media (hover: hover) {
  .target:hover { fill: #ffffff14 }
}
