.player { display: grid; grid-template-columns: minmax(0, 1fr) 7.5rem; gap: 0.4rem 1rem; align-items: center }
.player > input, .transport { grid-column: 1 / -1; margin: 0 }
.player > input { height: 1.25rem; min-height: 0 }

.readout { display: grid; gap: 0.6rem }
p { margin: 0 }
.clock { font-size: 1.3rem; font-weight: 650; font-variant-numeric: tabular-nums }
.phase { display: grid; padding-left: 0.5rem; border-left: 4px solid var(--border); font-size: 0.8125rem; line-height: 1.3; white-space: nowrap }
.phase b { color: var(--tier) }
.phase em { color: var(--stall); font-style: normal; font-weight: 700 }
.is-conducting { border-color: var(--tier) }
.is-recovering { border-color: color-mix(in srgb, var(--tier) 40%, transparent) }

.transport { display: grid; grid-template-columns: 1fr 1fr auto; gap: 0.5rem }

#scrubber { cursor: col-resize; user-select: none; -webkit-user-select: none }
.playhead-track { position: absolute; inset: 1.25rem 0 0 var(--gutter); pointer-events: none }
.playhead { position: absolute; inset: 0; border-left: 1.5px solid var(--ring) }
.playhead::before { content: ""; position: absolute; top: -2px; left: -7px; border: 6px solid transparent; border-top: 8px solid var(--ring) }
.playing { background: color-mix(in srgb, var(--card) 62%, transparent) }
