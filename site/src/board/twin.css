.suit { fill: var(--twin); stroke: var(--night); stroke-width: 2.5 }
.aerial { stroke: var(--twin); stroke-width: 3 }
.face { fill: #f7d9bd; stroke: var(--night); stroke-width: 2 }
.hair { fill: color-mix(in oklab, #fff var(--grayness), #53301c) }
.features { stroke: #22142b; stroke-width: 3.6; stroke-linecap: round }
.smile { fill: #d9596c }
.fruit { fill: #ff5f9e; stroke: var(--night); stroke-width: 2 }
.leaf { fill: var(--good) }
