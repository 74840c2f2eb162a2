/* Each rule here stops one thing from moving a slider that's being dragged. They style other files'
   elements, so that they can be read together. */

/* While it's held, the panels keep the heights that steady.stet measured. The table is below every
   slider, so it may still grow. */
.keeps-room { overflow-anchor: none }
.keeps-room :global(.panel.timeline) { height: var(--timeline-height) }
.keeps-room :global(.panel.inspector) { height: var(--inspector-height); overflow: clip }
.keeps-room :global(.explanation-panel) { min-height: var(--explanation-height); align-content: start }

/* A scroll bar has its room before a longer table brings one. */
@media screen {
  :global(html) { scrollbar-gutter: stable }
}

/* The selected impulse's heading may wrap, and is then no taller than the button beside it. */
:global(.inspector header h2) { margin-block: -0.25rem; line-height: 1 }

/* Its account keeps one height as it changes. Ten lines are as many as leave all of its sliders in
   view in a window 900 px high. */
:global(.inspector .account) { height: 10.4lh; overflow-y: auto }

/* A slider's reading has room for four digits, so that a narrow one's label doesn't wrap as the
   number grows. Its note keeps a line while it's empty. */
:global(.slider .reading) { min-width: 4.5em }
:global(.slider .note) { min-height: 1lh }
