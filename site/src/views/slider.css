.slider { display: grid; grid-template-columns: auto auto; gap: 0 0.5rem; font-size: 0.8125rem; font-weight: 400 }
.slider input { grid-column: 1 / -1; width: 100%; height: 1.25rem; min-height: 0; margin: 0 }

/* steady.css keeps room for the reading and the note. */
.reading { justify-self: end; text-align: end; white-space: nowrap; font-variant-numeric: tabular-nums }
.reading small { color: var(--muted-foreground) }
.disabled { opacity: 0.55 }
.note { grid-column: 1 / -1; justify-self: end; margin: 0; color: var(--muted-foreground); font-size: 0.6875rem; line-height: 1 }
