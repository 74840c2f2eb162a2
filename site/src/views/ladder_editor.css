.ladder-editor { position: relative; isolation: isolate; outline: none; cursor: copy; user-select: none; -webkit-user-select: none }
.ladder-editor :global(:is(.journey, .reach)), .marker { cursor: grab }
.dragging { cursor: ew-resize }

.marker, .ghost-impulse { position: absolute; translate: -50% -50% }
.marker, .handle { touch-action: none }

/* The markers lie over a handle's unseen margin, and under the part of it that's drawn. */
.markers { position: absolute; inset: 0; z-index: 1; pointer-events: none }
.raised { z-index: 1 }

.marker { width: 30px; height: 30px; min-height: 0; padding: 0; border-radius: 50%; background: none; pointer-events: auto }
.marker:hover, .marker[aria-pressed="true"] { box-shadow: inset 0 0 0 2px color-mix(in srgb, var(--tier) 55%, transparent) }

.handle { position: absolute; display: grid; place-items: center; width: 18px; height: 28px; margin: -14px -9px; cursor: ew-resize }
.handle::before { content: ""; z-index: 2; border: 2px solid var(--tier); background: var(--card) }
.handle:hover::before { background: var(--tier) }
.for-delay::before { width: 11px; height: 11px; border-radius: 50% }
.for-recovery::before { width: 8px; height: 24px; border-radius: 4px }

.ghost-impulse { width: 14px; height: 14px; pointer-events: none }
.ghost-impulse::before { content: ""; position: absolute; inset: 0; rotate: 45deg; border: 1.5px dashed var(--tier); border-radius: 2px }
.ghost-impulse span { position: absolute; bottom: 16px; left: 50%; translate: -50%; padding: 0 4px; border-radius: 4px; background: var(--card); color: var(--tier); font-size: 0.6875rem; white-space: nowrap }
.ladder-editor:has(.marker:hover, .handle:hover) .ghost-impulse,
.ladder-editor:has(:global(:is(.journey, .reach)):hover) .ghost-impulse { display: none }

@media (pointer: coarse) {
  .handle { width: 28px; height: 36px; margin: -18px -14px }
}
