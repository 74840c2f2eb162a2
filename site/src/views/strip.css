.strip-row { display: grid; grid-template-columns: var(--gutter) minmax(0, 1fr) }
.gutter, .plot { position: relative }
.gutter { color: var(--muted-foreground); font-size: 0.75rem; line-height: 1.15 }

.seconds { height: 1.25rem; color: var(--muted-foreground); font-size: 0.75rem; line-height: 1.25rem }
.seconds span { position: absolute; padding-left: 4px; border-left: 1px solid var(--border); white-space: nowrap }

.tier-name { position: absolute; display: grid; translate: 0 -50%; padding-right: 1rem }
.tier-name b { color: var(--tier); font-size: 1rem }
.caption { position: absolute; top: 50%; translate: 0 -50%; padding-right: 1.5rem }
