.legend { display: flex; flex-wrap: wrap; gap: 0.3rem 1.25rem; margin: 0; padding: 0; color: var(--muted-foreground); list-style: none }
li { display: flex; align-items: center; gap: 0.4rem; margin: 0 }
svg { flex: none; width: 22px; height: 18px }
.ring, .line { fill: none; stroke: var(--tier); stroke-width: 2; stroke-linecap: round }
.diamond, .pause-bar { fill: var(--tier) }
.stalled-diamond { fill: none; stroke: var(--stall); stroke-width: 2; stroke-dasharray: 4 2 }
.end { stroke: var(--stall); stroke-width: 3; stroke-linecap: round }
.dashed { stroke-dasharray: 4 2.5; stroke-linecap: butt }
.cross { stroke: var(--stall); stroke-width: 2.4; stroke-linecap: round }
.pathway-bar { fill: var(--pathway); opacity: 0.45 }
.thin { stroke: var(--tier); opacity: 0.55 }
.hatched { stroke: var(--border) }
.ramp { fill: var(--tier); fill-opacity: 0.16; stroke: var(--tier) }
