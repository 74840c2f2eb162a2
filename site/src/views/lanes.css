.lanes { display: grid; gap: 5px; padding-block: 4px; outline: none }
.lane { position: relative; height: var(--lane-height); border-top: 1px dotted var(--border); font-size: 0.6875rem; line-height: var(--lane-height) }
.lane b { position: absolute; right: calc(100% + 4px); color: var(--tier) }
.off { position: absolute; left: 0.5rem; color: var(--muted-foreground) }
svg { display: block; width: 100%; height: 100%; max-width: none }
.ramps { fill: var(--tier); fill-opacity: 0.16; stroke: var(--tier); stroke-opacity: 0.6; vector-effect: non-scaling-stroke }
.fired { position: absolute; top: 0; width: 7px; height: 7px; translate: -50% -50%; border: 2px solid var(--tier); border-radius: 50%; background: var(--card); pointer-events: none }
.pause { position: absolute; inset-block: 0; border-inline: 2px solid var(--tier); background: linear-gradient(var(--tier) 0 0) center / 100% 4px no-repeat }

/* The button overhangs its bar, so that a short pause can be hit. Each bar lies over the overhang
   of its neighbors. */
.pause button { position: absolute; inset: -2px -8px; width: auto; min-height: 0; padding: 0; border-radius: 4px; background: none }
.pause button::before { content: ""; position: absolute; inset: 2px 6px; z-index: 1 }
.pause button:hover, .pause button[aria-pressed="true"] { box-shadow: inset 0 0 0 2px color-mix(in srgb, var(--tier) 55%, transparent) }
