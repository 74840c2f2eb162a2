.workbench { display: grid; grid-template-columns: minmax(0, 1fr); gap: 0.75rem }
aside { display: grid; grid-template-columns: repeat(auto-fit, minmax(17rem, 1fr)); gap: 0.75rem }

@media (min-width: 72rem) {
  .workbench { grid-template: auto 1fr auto / minmax(0, 1fr) 21rem }
  aside { grid-area: 1 / 2 / 3; grid-template: auto 1fr / minmax(0, 1fr) }
  .explanation-panel { grid-column: 1 / -1 }
}

.timeline > header { display: flex; flex-wrap: wrap; align-items: center; gap: 0.5rem 1rem; margin-bottom: 0.25rem }
.title { flex: 1 1 16rem; width: auto; margin-left: -0.5rem; padding-inline: 0.5rem; background: none; box-shadow: none; font-size: 1.3rem; font-weight: 650 }
.title:not(:hover, :focus) { border-color: transparent }

.scroller { container-type: inline-size; overflow-x: auto; margin-right: -1rem }
.strips { position: relative; min-width: 48rem; margin-right: 1rem }
.timeline .alert { margin: 0.5rem 0 0 }

/* Where the whole strip fits, there's nothing to scroll sideways, so a finger drags instead. */
@container (min-width: 48rem) {
  .strips :global(:is(#scrubber, #ladder)) { touch-action: pan-y pinch-zoom }
}

@media screen and (max-width: 40rem) {
  .strips { --gutter: 2.25rem; min-width: 42rem }
  .strips :global(:is(.caption, .tier-name span)) { display: none }
}

.explanation-panel { display: grid; grid-template-columns: minmax(0, 1fr); gap: 0.75rem }
.explanation-panel > header { display: flex; flex-wrap: wrap; align-items: center; justify-content: space-between; gap: 0.5rem 2rem }
.explanation-panel textarea { min-height: 2.5rem }

/* The handout is what's meant for paper, but the browser's menu can print this screen too. */
@media print {
  .workbench { display: block }
  aside, .workbench :global(:is(.tracks, .playhead, .handle)) { display: none }
}
