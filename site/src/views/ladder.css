.ladder { display: block; width: 100%; height: var(--ladder-height); max-width: none; overflow: visible }
.origin, .stall { overflow: visible }

.tick { stroke: var(--border); opacity: 0.45 }
.tick.second { opacity: 1 }
.rail { stroke: var(--input) }

.hatch-ground { fill: var(--foreground); opacity: 0.035 }
.hatch-line { fill: var(--foreground); opacity: 0.15 }
.recovery.selected { stroke: var(--input); stroke-dasharray: 3 3 }
.recovery.in-pathway { fill: var(--pathway); opacity: 0.45; stroke: none }

.crossing, .stub, .bar, .cross { stroke: var(--tier); stroke-width: 2.2; stroke-linecap: round }
.bar { stroke: var(--stall); stroke-width: 3.2 }
.cross { stroke: var(--stall); stroke-width: 2.6 }
.selected .crossing, .selected .stub { stroke-width: 3.8 }
.crossing.in-pathway, .in-pathway .stub { stroke-dasharray: 6 4; stroke-linecap: butt }
.turn { stroke: var(--tier); opacity: 0.55 }

/* Later laps are thinner, even when they're selected, so that they stay apart. */
.crossing.repeat { stroke-width: 1.5 }
.selected .crossing.repeat { stroke-width: 2.2 }
.crowded .crossing.repeat { stroke-width: 1 }
.crowded .turn { opacity: 0.25 }
.has-selection .journey:not(.selected) { opacity: 0.62 }

text { font-size: 11px; font-variant-numeric: tabular-nums; dominant-baseline: central }
.delay { fill: var(--tier); font-weight: 600; paint-order: stroke; stroke: var(--card); stroke-width: 3 }

.origin text { fill: var(--tier); font-weight: 700; text-anchor: middle }
.natural { fill: var(--card); stroke: var(--tier); stroke-width: 2 }
.placed { fill: var(--tier); stroke: var(--card) }
.placed + text { fill: var(--card) }
.false-start .placed { fill: var(--card); stroke: var(--stall); stroke-width: 2; stroke-dasharray: 4 2 }
.false-start .placed + text { fill: var(--stall) }

.reach { stroke: transparent; stroke-width: 14 }
