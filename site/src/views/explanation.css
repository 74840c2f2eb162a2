.measurements { display: flex; flex-wrap: wrap; gap: 0.25rem 1.75rem; margin: 0 }
.measurements div { display: grid }
dt { color: var(--muted-foreground); font-size: 0.75rem; font-weight: 400 }
dd { margin: 0; font-weight: 650; font-variant-numeric: tabular-nums }

.kind { color: var(--tier); font-weight: 600; white-space: nowrap }
.story { white-space: normal }
.resets { white-space: nowrap }

.pauses { margin-bottom: 0; padding-left: 1.25rem }
.pauses li { margin: 0 }
.pauses li::marker { color: var(--tier) }
