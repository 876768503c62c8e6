figure { max-width: 32rem; margin: 0 auto }
svg { display: block; width: 100%; overflow: visible; touch-action: pan-y }
text { fill: var(--faint-ink); font-size: 10px; text-anchor: middle }

.rule { stroke: var(--line) }
.rule-label { text-anchor: end }
.playhead { stroke: #ffffff38 }

.between { fill: #ffffff1a }
.life polyline { fill: none; stroke: var(--twin); stroke-width: 2; stroke-linejoin: round }
.life circle { fill: var(--twin) }

/* Castor's line is the wider, so both can be seen where they coincide. */
.life.castor polyline { stroke-width: 4 }

.gap { stroke: var(--twin); opacity: 0.8 }
.goal { stroke: var(--gold); stroke-dasharray: 4 3 }
.goal-label { fill: var(--gold); text-anchor: end }
.heading { text-anchor: start; translate: 5px }
.push { fill: var(--bad); font-size: 12px }

figcaption { display: flex; align-items: baseline; gap: 0.75rem; margin-top: 0.25rem; color: var(--faint-ink); font-size: 0.8rem }
b { color: var(--twin) }
small { margin-inline-start: auto; font-size: inherit }
i { color: var(--bad); font-style: normal }
