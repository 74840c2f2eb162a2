.ladder-editor { position: relative; isolation: isolate; outline: none; cursor: copy; user-select: none; -webkit-user-select: none }
.ladder-editor :global(:is(.journey, .reach)), .marker { cursor: grab }
.dragging { cursor: ew-resize }

/* A click goes to the first of these that's under it, so no unseen margin takes one from another
   beat's number, and no line's takes one from another line.

   1. The part of a handle that's drawn.
   2. A number's marker, and of those that overlap, the raised one, which is the nearest.
   3. A handle's unseen margin. Being positioned, it lies over all of the Ladder's drawing.
   4. A line, a stall or a delay, which is a Route in ladder.stet.
   5. A line's unseen margin, which is a Reach there.
   6. The track, where the click places an impulse.

   SVG has no z-index, so 4 is over 5 because the Ladder draws every Route after every Reach. */
.handle::before { z-index: 2 }
.markers, .raised { z-index: 1 }

.marker, .ghost-impulse { position: absolute; translate: -50% -50% }
.marker, .handle { touch-action: none }

.markers { position: absolute; inset: 0; pointer-events: none }
.marker { width: 30px; height: 30px; min-height: 0; padding: 0; border-radius: 50%; background: none; pointer-events: auto }
.marker:hover, .marker[aria-pressed="true"] { box-shadow: inset 0 0 0 2px color-mix(in srgb, var(--tier) 55%, transparent) }

.handle { position: absolute; display: grid; place-items: center; width: 18px; height: 28px; margin: -14px -9px; cursor: ew-resize }
.handle::before { content: ""; border: 2px solid var(--tier); background: var(--card) }
.handle:hover::before { background: var(--tier) }
.for-delay::before { width: 11px; height: 11px; border-radius: 50% }
.for-recovery::before { width: 8px; height: 24px; border-radius: 4px }

.ghost-impulse { width: 14px; height: 14px; pointer-events: none }
.ghost-impulse::before { content: ""; position: absolute; inset: 0; rotate: 45deg; border: 1.5px dashed var(--tier); border-radius: 2px }
.ghost-impulse span { position: absolute; bottom: 16px; left: 50%; translate: -50%; padding: 0 4px; border-radius: 4px; background: var(--card); color: var(--tier); font-size: 0.6875rem; white-space: nowrap }
.ladder-editor:has(.marker:hover, .handle:hover) .ghost-impulse,
.ladder-editor:has(:global(:is(.journey, .reach)):hover) .ghost-impulse { display: none }

@media (pointer: coarse) {
  .handle { width: 28px; height: 36px; margin: -18px -14px }
}
