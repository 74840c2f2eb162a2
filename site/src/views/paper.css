.paper { display: block; width: 100%; height: auto; max-width: none }
.paper * { vector-effect: non-scaling-stroke }
.ground { fill: var(--paper) }
.small-squares { stroke: var(--small-squares); stroke-width: 0.6 }
.large-squares { stroke: var(--large-squares); stroke-width: 0.8 }
.trace, .sketch { fill: none; stroke: var(--trace); stroke-width: 1.7; stroke-linejoin: round }
.highlight { fill: var(--tier); opacity: 0.14 }
.wave-name { fill: var(--tier); font-size: 84px; font-weight: 700; text-anchor: middle }
.thumbnail { height: 4.5rem; background: var(--paper) }
.sketch { stroke-width: 1.2 }
