.tracks { display: grid; grid-template-rows: 1fr auto; gap: 0.75rem }
.tiers { display: grid; grid-template-columns: repeat(auto-fit, minmax(15rem, 1fr)); gap: 0.75rem }
section { display: grid; gap: 0.35rem }
header { display: flex; align-items: center; justify-content: space-between; gap: 0.5rem; margin-bottom: 0.15rem }
h2 { color: var(--tier) }
.switch, .choice { display: flex; align-items: center; gap: 0.5rem; color: var(--muted-foreground); font-size: 0.8125rem; font-weight: 400; white-space: nowrap }
.choice select { width: auto; color: var(--foreground) }

.pathway { grid-template-columns: repeat(auto-fit, minmax(13rem, 1fr)); gap: 0.35rem 2.75rem; align-items: center }
.pathway select { width: auto; font-size: 0.8125rem }
