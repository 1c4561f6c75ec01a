.pair { display: grid; grid-template-columns: repeat(auto-fit, minmax(min(15rem, 100%), 1fr)); gap: 0.75rem }

.slot-card { display: grid; gap: 0.25rem; padding: 0.9rem 1rem; border-radius: var(--radius) }
.slot-card.main { --ink: var(--main); border: 2px solid var(--ink) }
.slot-card.backup { --ink: var(--backup); border: 2px dashed var(--ink) }
.slot-card.in-use { --ink: var(--in-use); border: 2px solid var(--ink) }
.slot-card.taken { border: 2px dashed var(--ink) }
.slot-card.lost, .slot-card.taken { --ink: var(--lost) }
.slot-card { background: color-mix(in srgb, var(--ink) 6%, var(--card)) }

.slot-card > * { margin: 0 }
h3 { min-height: 1.5rem; display: flex; align-items: center; justify-content: space-between; font-size: 0.875rem; color: var(--ink) }
.hours { font-size: 1.5rem; font-weight: 650; font-variant-numeric: tabular-nums }
.hours small { font-size: 0.8125rem; font-weight: 400; color: var(--muted-foreground); white-space: nowrap }
.place { display: flex; align-items: center; gap: 0.4rem; font-weight: 550 }
.sharing { font-size: 0.875rem }
