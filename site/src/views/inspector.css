.inspector { display: grid; grid-template-columns: minmax(0, 1fr); gap: 0.45rem; align-content: start; outline: none; font-size: 0.8125rem }
header { display: flex; align-items: center; justify-content: space-between; gap: 0.5rem }
h2 { color: var(--tier, inherit) }
p { margin: 0 }

/* steady.css sets the heights of the heading and the account. */

.tips { display: grid; gap: 0.5rem; margin: 0; padding: 0; list-style: none; font-size: 0.875rem }
.pair { display: grid; grid-template-columns: minmax(0, 1fr) minmax(0, 1.15fr); gap: 0.75rem }
.pair select { font-size: inherit }

.repeat, .repeat label, footer { display: flex; flex-flow: row wrap; align-items: center; gap: 0.4rem; font-size: inherit; font-weight: 400 }
.repeat input { width: 4rem; min-height: 0; padding-block: 0.2rem; font-size: inherit }
footer { justify-content: space-between }
.key { margin-top: 0.5rem }
.placing { display: flex; align-items: center; gap: 0.35rem }
.placing span { margin-right: auto }
.placing button { color: var(--tier); font-weight: 700 }
