.slider { display: grid; grid-template-columns: auto auto; gap: 0 0.5rem; font-size: 0.8125rem; font-weight: 400 }
.slider input { grid-column: 1 / -1; width: 100%; height: 1.25rem; min-height: 0; margin: 0 }

/* It has room for four digits, so that a narrow slider's label doesn't wrap as the number grows. */
.reading { justify-self: end; min-width: 4.5em; text-align: end; white-space: nowrap; font-variant-numeric: tabular-nums }
.reading small { color: var(--muted-foreground) }
.disabled { opacity: 0.55 }
.note { grid-column: 1 / -1; justify-self: end; min-height: 1lh; margin: 0; color: var(--muted-foreground); font-size: 0.6875rem; line-height: 1 }
